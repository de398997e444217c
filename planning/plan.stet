// The record of how a request was worked out.

import ../merging/methods { Method }
import ../merging/rules { Operator }

// The merges that were done. Each comes after those whose results it uses.
pub data Plan { steps: List<Step> = [] }

pub data Step {
  operator: Operator,
  left: Input,
  right: Input,
  method: Method,
  result_size: Size,
  excess_size: Size,
}

pub data Input { source: Source, size: Size }

// A list by its name, or what an earlier step made, by that step's position in the plan.
pub type Source = list(Text) | result_of(Size) | excess_of(Size)

Plan is Shown {
  fn text(self) -> Text {
    if @steps.is_empty() { return "nothing to merge" }
    List.filled_by(@steps.size, i => "#{i} = {@steps[i]}").join("\n")
  }
}

Step is Shown {
  fn text(self) -> Text {
    sizes = if @operator is :comparison {
      "gained {@result_size}, lost {@excess_size}"
    } else if @excess_size > 0 {
      "size {@result_size}, excess {@excess_size}"
    } else {
      "size {@result_size}"
    }

    "{@left} {@operator.symbol} {@right} by {@method.description}: {sizes}"
  }
}

Input is Shown {
  fn text(self) -> Text {
    match @source {
      :list(name) => "{name} ({@size})"
      :result_of(step) => "#{step} ({@size})"
      :excess_of(step) => "excess of #{step} ({@size})"
    }
  }
}
