// Keeps every scheme's trial in a slot of its own, so that the order of their news can't matter.
import exec { RunResult }
import ./election { Election }
import ./trial { Outcome, Trial }

pub type News = printed(List<u8>) | ended(RunResult)

type Slot { trial: Trial, outcome: Outcome? = none }

// A scheme's number is its place on the command line.
pub type Board { slots: List<Slot> }

pub fn Board.new(election: Election, candidate_count: Size, scheme_count: Size) -> Board {
  trial = Trial(Frozen.of(election), candidate_count)
  Board { slots: List.filled(scheme_count, Slot { trial }) }
}

pub fn Board.record(edit self, scheme: Size, news: News) {
  require scheme < @slots.size

  // One scheme's news changes nothing for any other.
  claim identical(@slots, (old @slots).with_item_at(scheme, @slots[scheme]))

  // A scheme that has ended gets a verdict, which is only a merge if it exited with 0.
  claim if news is :ended(ending) {
    @outcome(scheme) is some(verdict) and (verdict is :excluded(_) or ending.status == :exited(0))
  }

  @slots[scheme].record(news)
}

fn Slot.record(edit self, news: News) {
  match news {
    :printed(output) => @trial.receive(output)
    :ended(ending) => @outcome = @trial.finish(ending)
  }
}

// Returns true if the scheme's output has already ruled it out.
pub fn Board.has_fault(self, scheme: Size) -> Bool { @slots[scheme].trial.fault is not none }

// Returns none until the scheme has ended.
pub fn Board.outcome(self, scheme: Size) -> Outcome? { @slots[scheme].outcome }

// Swapping two schemes' news leaves the same board. Such swaps lead from any order in which the
// schemes could print and finish to any other.
pub fn order_is_irrelevant(
  board: Board,
  first: Size,
  first_news: News,
  second: Size,
  second_news: News,
) -> ProofOnly<Bool> {
  require first != second, first < board.slots.size, second < board.slots.size
  claim result

  var in_order = copy board, swapped = copy board
  in_order.record(first, first_news)
  in_order.record(second, second_news)
  swapped.record(second, second_news)
  swapped.record(first, first_news)
  proof_only(identical(in_order, swapped))
}
