// Keeps every scheme's trial in a slot of its own, so that the order of their news can't matter.
import exec { RunResult }
import ./count_reader
import ./soundness { is_sound, is_sound_so_far }
import ./survey { Survey }
import ./trial { Outcome, Trial, is_right_verdict }

pub type News = printed(List<u8>) | ended(RunResult)

// Until a scheme is given its real deadline, all its news is late. So if one were ever started
// without a deadline, it would time out, and couldn't run unlimited and be compared.
type Slot {
  trial: Trial,
  deadline: MonotonicTime = MonotonicTime.distant_past(),
  outcome: Outcome? = none,
}

// A scheme's number is its place in the plan.
pub type Board { slots: List<Slot> }

pub fn Board.new(surveys: [Survey], candidate_count: Size) -> Board {
  require candidate_count > 0
  claim result.slots.size == surveys.size
  claim every scheme, slot in result.slots {
    slot.outcome is none
      and slot.trial.printed == []
      and slot.trial.survey() == surveys[scheme]
      and slot.trial.candidate_count() == candidate_count
  }

  Board { slots: surveys.map(survey => Slot { trial: Trial(survey, candidate_count) }) }
}

pub fn Board.set_deadline(edit self, scheme: Size, deadline: MonotonicTime) {
  require scheme < @slots.size
  claim identical(@slots, (old @slots).with_item_at(scheme, Slot {
    ..(old @slots)[scheme],
    deadline,
  }))

  @slots[scheme].deadline = deadline
}

// `seen` is when the simulator got the news, which after a Ctrl-Z may be long after it happened.
pub fn Board.record(edit self, scheme: Size, news: News, seen: MonotonicTime) {
  require scheme < @slots.size
  spec before = (old @slots)[scheme].trial
  spec is_late = seen > (old @slots)[scheme].deadline

  // Nothing that a scheme prints can crash the simulator, and take the other schemes with it.
  claim never panics except [count_reader.too_many_lines]

  // One scheme's news changes nothing for any other.
  claim identical(@slots, (old @slots).with_item_at(scheme, @slots[scheme]))

  // No news earns a scheme more time, and what it's seen to print too late counts for nothing.
  claim @slots[scheme].deadline == (old @slots)[scheme].deadline
  claim if is_late { identical(@slots[scheme].trial, before) }

  // A scheme that isn't seen to end in time is never compared. It has timed out, unless it had
  // already been stopped for a fault.
  claim if is_late and news is :ended(_) {
    @outcome(scheme) == :excluded(before.fault else :bad_exit(:timed_out))
  }

  // Output is added to what its own scheme has printed. It gives no verdict, and undoes no fault.
  claim if news is :printed(output) {
    (is_late or @slots[scheme].trial.printed == before.printed + output)
      and @slots[scheme].trial.survey() == before.survey()
      and @slots[scheme].trial.candidate_count() == before.candidate_count()
      and @outcome(scheme) == old @outcome(scheme)
      and (before.fault is none or @slots[scheme].trial.fault == before.fault)
  }

  // A scheme that has ended in time gets the verdict that its output and its exit deserve.
  claim if not is_late and news is :ended(ending) {
    @outcome(scheme) is some(verdict)
      and is_right_verdict(
        verdict,
        before.printed,
        ending,
        before.survey(),
        before.candidate_count(),
      )
      and identical(@slots[scheme].trial, before)
  }

  // If it had a fault, that's the reason, however soon it was stopped.
  claim if news is :ended(_) and before.fault is some(fault) {
    @outcome(scheme) == :excluded(fault)
  }

  @slots[scheme].record(news, seen)
}

fn Slot.record(edit self, news: News, seen: MonotonicTime) {
  is_late = seen > @deadline
  match news {
    :printed(output) => if not is_late { @trial.receive(output) }
    :ended(_) if is_late => @outcome = @trial.finish(RunResult { status: :timed_out })
    :ended(ending) => @outcome = @trial.finish(ending)
  }
}

// Returns true if the scheme's output has already ruled it out.
pub fn Board.has_fault(self, scheme: Size) -> Bool {
  require scheme < @slots.size
  spec trial = @slots[scheme].trial
  spec width = trial.candidate_count()
  spec questions = trial.survey().questions()
  claim result == not is_sound_so_far(trial.printed, width, questions)

  // The scheme is stopped for this, so nothing that it might still print could make it sound.
  claim every rest: List<u8> {
    not (result and is_sound(trial.printed + rest, width, questions))
  } by {
    if result {
      soundness.stays_unsound(trial.printed, rest, width, questions)
    }
  }

  @slots[scheme].trial.fault is not none
}

// Returns none until the scheme has ended.
pub fn Board.outcome(self, scheme: Size) -> Outcome? { @slots[scheme].outcome }

// Swapping two schemes' news leaves the same board. Such swaps lead from any order in which the
// schemes could print and finish to any other.
pub fn order_is_irrelevant(
  board: Board,
  first: Size,
  first_news: News,
  first_seen: MonotonicTime,
  second: Size,
  second_news: News,
  second_seen: MonotonicTime,
) -> ProofOnly<Bool> {
  require first != second, first < board.slots.size, second < board.slots.size
  claim result

  var in_order = copy board, swapped = copy board
  in_order.record(first, first_news, first_seen)
  in_order.record(second, second_news, second_seen)
  swapped.record(second, second_news, second_seen)
  swapped.record(first, first_news, first_seen)
  proof_only(identical(in_order, swapped))
}

// It makes no difference where the pipe splits a scheme's output, even to the reason for a fault,
// so long as both pieces are seen in time.
pub fn splitting_is_irrelevant(
  board: Board,
  scheme: Size,
  first: List<u8>,
  second: List<u8>,
  first_seen: MonotonicTime,
  second_seen: MonotonicTime,
) -> ProofOnly<Bool> {
  require scheme < board.slots.size
  require first_seen <= second_seen <= board.slots[scheme].deadline
  claim result

  var whole = copy board, split = copy board
  whole.record(scheme, :printed(first + second), second_seen)
  split.record(scheme, :printed(first), first_seen)
  split.record(scheme, :printed(second), second_seen)
  proof_only(identical(whole, split))
}
