// Carries out one console's commands, on a mill of its own.
import cores
import tasks
import ./mill { Mill, Outcome }
import ./planner
import ./protocol { Command }
import ./refusal { Refusal }
import ./rehearsal
import ./scan { Scan }
import ./section { Section }
import ./view
import ./wording { outcome_lines, status_line }

pub type Session {
  mill: Mill = Mill {},
  scanner: Scan = Scan(),    // The sections so far of the log that will be loaded next.
  before_cut: Mill? = none,  // The mill just before the latest cut, while that can be taken back.
}
  // What UNDO would bring back is from this log, and from an earlier state of this book.
  claim if @before_cut is some(before) {
    before.carriage.log == @mill.carriage.log and @mill.book.follows(before.book)
  }
  // **UNDO is never spent on a step that left the wood as it was.**
  claim if @before_cut is some(before) { before.carriage.remaining() > @mill.carriage.remaining() }

pub fn Session.new() -> Session {
  claim result.before_cut is none

  Session {}
}

pub fn Session.run(edit self, command: Command) -> Text {
  claim if fails { self == old self }

  // A step goes through the mill, and the reply tells of that step's outcome.
  claim if command is :step(step) { succeeds == (old @mill).would_obey(step) }
  claim if succeeds and command is :step(step) {
    any outcome: Outcome {
      step.is_done(old @mill.carriage, @mill.carriage, outcome)
        and @mill.has_delivered(outcome, step.cutting(), old @mill)
        and result == outcome_lines(@mill.carriage, outcome)
    }
  }

  // UNDO is obeyed whenever there's a cut to take back, and its reply is the one that STATUS gives.
  claim if command is :undo { succeeds == (old @before_cut is not none) }
  claim if succeeds and command is :undo | :status { result == status_line(@mill.carriage) }
  claim if succeeds { @remembers_latest_cut(command, old self) }

  // No other command fills an order or cuts wood, and each changes only what it's about.
  claim if succeeds { @has_changed_for(command, old self) }

  match command {
    :order(wanted, size) => wording.order_number_line(@mill.book.add(wanted, size))
    :cancel(id) => {
      @mill.book.cancel(id)
      wording.ok_line
    }
    :orders => wording.order_lines(@mill.book)
    :oval(width, height, offset) => @scan([section.oval(width, height, offset)])
    :draw(drawing, offset) => @scan([section.drawn(drawing, offset)])
    :taper(first, last, count) => @scan(section.taper(first, last, count))
    :rescan => {
      @scanner = Scan()
      wording.ok_line
    }
    :load => {
      @mill.carriage.load(@scanner)
      @scanner = Scan()
      @before_cut = none
      status_line(@mill.carriage)
    }
    :step(step) => {
      // A cut is a step after which less wood remains, which a pass through the air isn't.
      // `may_cut` only spares the other steps from copying the mill and counting its wood.
      before: Mill? = if step.may_cut() { @mill } else { none }
      outcome = @mill.obey(step)
      if before is some(mill) and @mill.carriage.remaining() < mill.carriage.remaining() {
        @before_cut = before
      }

      outcome_lines(@mill.carriage, outcome)
    }
    :undo => {
      @mill.take_back(@before_cut.take() else fail Refusal.nothing_to_undo)
      status_line(@mill.carriage)
    }
    :tally => wording.tally_line(@mill.carriage.tally())
    :status => status_line(@mill.carriage)
    :show(none) => view.whole_log(@mill.carriage) + status_line(@mill.carriage)
    :show(some(number)) => view.one_section(@mill.carriage, number) + status_line(@mill.carriage)
    :plan(may_trim) => plan_apart(@mill, may_trim) else fail Refusal.interrupted
    :help => wording.help_lines()
    :quit => wording.ok_line
  }
}

spec fn Session.has_changed_for(self, command: Command, before: Session) -> Bool {
  has_same_book = @mill.book == before.mill.book
  has_same_carriage = @mill.carriage == before.mill.carriage
  has_same_scan = @scanner == before.scanner
  match command {
    :order(wanted, size) =>
      @mill.book.has_added(wanted, size, before.mill.book) and has_same_carriage and has_same_scan
    :cancel(id) =>
      @mill.book.has_canceled(id, before.mill.book) and has_same_carriage and has_same_scan
    :oval(_, _, _) | :draw(_, _) | :taper(_, _, _) | :rescan => has_same_book and has_same_carriage
    :load => @mill.carriage.has_loaded(before.scanner, before.mill.carriage)
      and has_same_book
      and @scanner.sections.is_empty()
    :step(_) => @mill.book.last_id == before.mill.book.last_id and has_same_scan
    :undo => before.before_cut is some(before_cut)
      and @mill.has_taken_back(before_cut, before.mill)
      and has_same_scan
    :orders | :tally | :status | :show(_) | :plan(_) | :help | :quit => self == before
  }
}

// **Only the latest cut can be taken back, only once, and not after a LOAD.** A cut is any command
// that takes wood from the log.
spec fn Session.remembers_latest_cut(self, command: Command, before: Session) -> Bool {
  if command is :load | :undo { return @before_cut is none }
  if @mill.carriage.remaining() < before.mill.carriage.remaining() {
    @before_cut is some(kept) and identical(kept, before.mill)
  } else {
    identical(@before_cut, before.before_cut)
  }
}

fn Session.scan(edit self, sections: [Section]) -> Text {
  @scanner.extend(sections)
  wording.scanner_line(@scanner)
}

// A plan can take a few seconds, and other consoles mustn't have to wait for it. If the planner is
// stopped, as it is when the server is short of memory, the console keeps its log and its orders.
fn plan_apart(mill: Mill, may_trim: Bool) -> Text? {
  tasks.isolated(
    () => cores.compute(() => rehearsed_plan(mill, may_trim))
  ) catch tasks.StopReport(_) {
    none
  }
}

// Every plan is followed on a copy of the mill before it's sent.
fn rehearsed_plan(mill: Mill, may_trim: Bool) -> Text {
  if mill.carriage.is_empty() { fail Refusal.empty }
  wording.plan_lines(mill.carriage, rehearsal.rehearse(mill, planner.plan(mill, may_trim)))
}
