// Negotiates a job's settings from what the caller requires and prefers.
import ./printer { Choice, Printer, Settings }
import ./refusal { Refusal }

// What a caller has asked of a printer so far. `candidates` has the settings that are still open.
pub type Ticket {
  pub readonly printer: Printer,
  pub readonly required: List<Choice> = [],
  pub readonly preferred: List<Choice> = [],  // most important first
  candidates: List<Settings>,
}
  // There's never a ticket with requirements that its printer can't meet.
  claim @candidates.size > 0
  claim every settings: Settings {
    @candidates.has(settings) == is_acceptable(settings, @printer, @required)
  }

pub spec fn is_acceptable(settings: Settings, printer: Printer, required: [Choice]) -> Bool {
  printer.supports(settings) and every choice in required { settings.meets(choice) }
}

pub fn Ticket.new(printer: Printer) -> Ticket {
  Ticket { printer, candidates: printer.abilities() }
}

pub fn Ticket.add_requirement(edit self, choice: Choice) fails Refusal {
  claim fails == every settings: Settings {
    not (is_acceptable(settings, @printer, old @required) and settings.meets(choice))
  }

  claim if succeeds {
    every other: Choice {
      @required.has(other) == (other == choice or (old @required).has(other))
    }
  }

  remaining = @candidates.filter(settings => settings.meets(choice))
  if remaining.is_empty() {
    if not @printer.offers(choice) { fail Refusal(:unsupported, "{@printer.name} lacks {choice}") }
    others = @required.map(other => "{other}").join(" ")
    fail Refusal(:conflict, "{@printer.name} can't combine {choice} with {others}")
  }

  @candidates = remaining
  @required.push_unique(choice)
}

pub fn Ticket.add_preference(edit self, choice: Choice) {
  claim @preferred
    == if (old @preferred).has(choice) { old @preferred } else { old @preferred + [choice] }

  @preferred.push_unique(choice)
}

pub data Agreement { settings: Settings, dropped: List<Choice> }

// Grants each preference in turn, unless it clashes with the requirements or an earlier one.
pub fn Ticket.negotiate(self) -> Agreement {
  claim is_acceptable(result.settings, @printer, @required)
  claim result.dropped == @preferred.filter(choice => not result.settings.meets(choice))

  // No acceptable settings grant a dropped preference without giving up an earlier one.
  claim every other: Settings {
    if is_acceptable(other, @printer, @required) { not beats(other, result.settings, @preferred) }
  }

  var best = copy @candidates
  for at, choice in @preferred {
    invariant best.size > 0 and every kept in best { @candidates.has(kept) }
    invariant every kept in best {
      every other in @candidates {
        best.has(other) == every earlier in 0..at {
          other.meets(@preferred[earlier]) or not kept.meets(@preferred[earlier])
        }
      }
    }

    invariant every kept in best {
      every other in @candidates { not beats(other, kept, @preferred[..at]) }
    }

    granting = best.filter(settings => settings.meets(choice))
    if not granting.is_empty() { best = granting }
  }

  settings = best[0]
  Agreement { settings, dropped: @preferred.filter(choice => not settings.meets(choice)) }
}

// Whether `a` grants some preference that `b` doesn't, as well as all the earlier ones that `b`
// does.
spec fn beats(a: Settings, b: Settings, preferred: [Choice]) -> Bool {
  any at in 0..preferred.size {
    a.meets(preferred[at]) and not b.meets(preferred[at]) and every earlier in 0..at {
      a.meets(preferred[earlier]) or not b.meets(preferred[earlier])
    }
  }
}
