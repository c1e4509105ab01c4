// Negotiates a job's settings from what the caller requires and prefers.
import ./document { WidestLine }
import ./printer { Choice, Paper, Printer, Settings }
import ./refusal { Refusal }

// What a caller has asked of a printer so far. `candidates` has the settings that are still open.
pub type Ticket {
  pub readonly printer: Printer,
  pub readonly required: List<Choice> = [],
  pub readonly preferred: List<Choice> = [],  // most important first
  candidates: List<Settings>,
}
  // There's never a ticket with requirements that its printer can't meet.
  claim @candidates.size > 0
  claim every settings: Settings {
    @candidates.has(settings) == is_acceptable(settings, @printer, @required)
  }

pub spec fn is_acceptable(settings: Settings, printer: Printer, required: [Choice]) -> Bool {
  printer.supports(settings) and every choice in required { settings.meets(choice) }
}

pub fn Ticket.new(printer: Printer) -> Ticket {
  Ticket { printer, candidates: printer.abilities() }
}

pub fn Ticket.add_requirement(edit self, choice: Choice) fails Refusal {
  claim fails == every settings: Settings {
    not (is_acceptable(settings, @printer, old @required) and settings.meets(choice))
  }

  claim if succeeds {
    every other: Choice {
      @required.has(other) == (other == choice or (old @required).has(other))
    }
  }

  remaining = @candidates.filter(settings => settings.meets(choice))
  if remaining.is_empty() {
    if not @printer.offers(choice) { fail Refusal(:unsupported, "{@printer.name} lacks {choice}") }
    others = @required.map(other => "{other}").join(" ")
    fail Refusal(:conflict, "{@printer.name} can't combine {choice} with {others}")
  }

  @candidates = remaining
  @required.push_unique(choice)
}

pub fn Ticket.add_preference(edit self, choice: Choice) {
  claim @preferred
    == if (old @preferred).has(choice) { old @preferred } else { old @preferred + [choice] }

  @preferred.push_unique(choice)
}

pub type Reason = unsupported | conflict | too_narrow
pub data Dropped { choice: Choice, reason: Reason }
pub data Agreement { settings: Settings, dropped: List<Dropped> }

// Grants each preference in turn, unless it clashes with the requirements or an earlier one.
pub fn Ticket.negotiate(self) -> Agreement {
  claim is_acceptable(result.settings, @printer, @required)
  claim names_what_is_dropped(result, @preferred)
  claim every dropped in result.dropped { dropped.reason == usual_reason(@printer, dropped.choice) }

  // No acceptable settings grant a dropped preference without giving up an earlier one.
  claim every other: Settings {
    if is_acceptable(other, @printer, @required) { not beats(other, result.settings, @preferred) }
  }

  @agree_on(grant(@preferred, @candidates)[0], too_narrow: [])
}

// Negotiates among just the settings whose page holds the widest line.
pub fn Ticket.fit(self, widest: WidestLine) -> Agreement fails Refusal {
  claim fails == every settings: Settings { not @could_hold(settings, widest.columns) }
  claim if succeeds { @is_best_fit(result, widest.columns) }

  allowed = @candidates.filter(settings => @allows_paper(settings.paper))
  wide_enough = allowed.filter(settings => document.page_size(settings).columns >= widest.columns)
  prove every settings: Settings { allowed.has(settings) == @may_use(settings) }
  prove every settings: Settings {
    wide_enough.has(settings) == @could_hold(settings, widest.columns)
  }

  if wide_enough.is_empty() {
    most = allowed.map(settings => document.page_size(settings).columns).max()
      else panic("a4 goes with every other option")
    fail Refusal(
      :too_wide,
      "line {widest.number} needs {widest.columns} columns, and at most {most} fit",
    )
  }

  // Of equals this takes the first, which has the defaults.
  best = grant(@preferred, wide_enough)
  chosen = best.min_by(settings => (settings.pitch.columns_per_inch, Int(settings.orientation)))
    else panic("granting leaves some settings")
  prove best.has(chosen) and every other in best { not is_plainer(other, chosen) }
  prove every other: Settings {
    if @could_hold(other, widest.columns) {
      not beats(other, chosen, @preferred)
        and best.has(other) == grants_as_much(other, chosen, @preferred)
    }
  }

  too_narrow = @preferred.filter(
    choice => allowed.any(settings => settings.meets(choice))
      and not wide_enough.any(settings => settings.meets(choice))
  )
  prove every choice in @preferred {
    too_narrow.has(choice) == @is_too_narrow(choice, widest.columns)
  }

  @agree_on(chosen, too_narrow)
}

// The settings that FIT starts from.
pub spec fn Ticket.may_use(self, settings: Settings) -> Bool {
  is_acceptable(settings, @printer, @required)
    and (settings.paper is :a4 or (@required + @preferred).has(:paper(settings.paper)))
}

pub spec fn Ticket.could_hold(self, settings: Settings, columns: Int) -> Bool {
  @may_use(settings) and document.page_size(settings).columns >= columns
}

pub spec fn Ticket.is_best_fit(self, agreement: Agreement, columns: Int) -> Bool {
  chosen = agreement.settings
  @could_hold(chosen, columns)
    and names_what_is_dropped(agreement, @preferred)
    and (every dropped in agreement.dropped {
      dropped.reason == @reason_with_fit(dropped.choice, columns)
    })
    and every other: Settings {
      if @could_hold(other, columns) {
        not beats(other, chosen, @preferred)
          and not (grants_as_much(other, chosen, @preferred) and is_plainer(other, chosen))
      }
    }
}

spec fn Ticket.reason_with_fit(self, choice: Choice, columns: Int) -> Reason {
  if @is_too_narrow(choice, columns) { :too_narrow } else { usual_reason(@printer, choice) }
}

spec fn Ticket.is_too_narrow(self, choice: Choice, columns: Int) -> Bool {
  (any settings: Settings { @may_use(settings) and settings.meets(choice) })
    and not any settings: Settings { @could_hold(settings, columns) and settings.meets(choice) }
}

// Whether `a` has a lower pitch than `b`, or the same pitch and is portrait where `b` isn't.
spec fn is_plainer(a: Settings, b: Settings) -> Bool {
  a.pitch.columns_per_inch < b.pitch.columns_per_inch
    or (a.pitch == b.pitch and a.orientation is :portrait and b.orientation is :landscape)
}

// A wide line never moves a job to a paper that the caller didn't name, other than the default.
fn Ticket.allows_paper(self, paper: Paper) -> Bool {
  paper is :a4 or @required.has(:paper(paper)) or @preferred.has(:paper(paper))
}

fn Ticket.agree_on(self, settings: Settings, too_narrow: [Choice]) -> Agreement {
  claim result.settings == settings and names_what_is_dropped(result, @preferred)
  claim every dropped in result.dropped {
    @preferred.has(dropped.choice)
      and dropped.reason
        == if too_narrow.has(dropped.choice) {
          :too_narrow
        } else {
          usual_reason(@printer, dropped.choice)
        }
  }

  unmet = @preferred.filter(choice => not settings.meets(choice))
  dropped = unmet.map(choice => Dropped { choice, reason: @reason_to_drop(choice, too_narrow) })
  Agreement { settings, dropped }
}

fn Ticket.reason_to_drop(self, choice: Choice, too_narrow: [Choice]) -> Reason {
  if too_narrow.has(choice) { return :too_narrow }
  if @printer.offers(choice) { :conflict } else { :unsupported }
}

spec fn usual_reason(printer: Printer, choice: Choice) -> Reason {
  is_possible = any settings: Settings { printer.supports(settings) and settings.meets(choice) }
  if is_possible { :conflict } else { :unsupported }
}

pub spec fn names_what_is_dropped(agreement: Agreement, preferred: [Choice]) -> Bool {
  agreement.dropped.map(dropped => dropped.choice)
    == preferred.filter(choice => not agreement.settings.meets(choice))
}

// Returns the candidates that are left, in order, once each preference has been granted if it can
// be.
fn grant(preferred: [Choice], candidates: [Settings]) -> List<Settings> {
  require candidates.size > 0
  claim result.size > 0 and every kept in result { candidates.has(kept) }
  claim every kept in result {
    every other in candidates { not beats(other, kept, preferred) }
  }

  claim every kept in result {
    every other in candidates { result.has(other) == grants_as_much(other, kept, preferred) }
  }

  var best = copy candidates
  for at, choice in preferred {
    // Some candidates are always left, and they all grant the same preferences so far.
    invariant best.size > 0 and every kept in best { candidates.has(kept) }
    invariant every kept in best {
      every other in candidates {
        best.has(other) == every earlier in 0..at {
          other.meets(preferred[earlier]) or not kept.meets(preferred[earlier])
        }
      }
    }

    // None of those that were ruled out does better on them.
    invariant every kept in best {
      every other in candidates { not beats(other, kept, preferred[..at]) }
    }

    granting = best.filter(settings => settings.meets(choice))
    if not granting.is_empty() { best = granting }
  }

  best
}

spec fn grants_as_much(a: Settings, b: Settings, preferred: [Choice]) -> Bool {
  every at in 0..preferred.size { a.meets(preferred[at]) or not b.meets(preferred[at]) }
}

// Whether `a` grants some preference that `b` doesn't, as well as all the earlier ones that `b`
// does.
spec fn beats(a: Settings, b: Settings, preferred: [Choice]) -> Bool {
  any at in 0..preferred.size {
    a.meets(preferred[at]) and not b.meets(preferred[at]) and every earlier in 0..at {
      a.meets(preferred[earlier]) or not b.meets(preferred[earlier])
    }
  }
}
