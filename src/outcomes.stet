// Reads one batch's files, and keeps what a report needs from it, since its ballots aren't kept.
import io
import ./ballots { Ballot, Project, ProjectCount }
import ./batch_list { BatchList, BatchSize, Expected }
import ./batches { Verdict }
import ./entries { Entry }
import ./listing { Entered }
import ./piles { Counts, Pair, Piles }
import ./printing
import ./recheck { Checker }
import ./tally { Tally }

// What to keep of the batches as they're read.
pub type Need =
  | verdicts  // only whether each is agreed, which every other need has too
  | findings(Checker)
  | totals
  | totals_and_counts(Pair)
  | piles(Pair)

pub fn Need.has_totals(self) -> Bool { self is :totals | :totals_and_counts(_) }

pub type Outcome =
  | held(most_numbered_lines: Int, findings: Text?)  // what `check` prints, if that's needed
  | not_entered
  | agreed(Kept)

// What's kept of an agreed batch's ballots. The counts and the piles are for one pair.
pub type Kept = ballot_count(Size) | counts(Counts) | piles(Piles)

// Only `Batch.read` and `Batch.not_entered` make one. `verdict` is what came of its two files.
pub type Batch {
  pub readonly name: Text,
  pub readonly outcome: Outcome,
  pub readonly verdict: ProofOnly<Verdict>,
  pub readonly need: ProofOnly<Need>,
}
  // A batch keeps its own numbers, and is marked as held exactly when its entries aren't agreed.
  claim is_outcome_of(@outcome, @verdict, @need)

spec fn is_outcome_of(outcome: Outcome, verdict: Verdict, need: Need) -> Bool {
  if verdict is :held(first, second) {
    return outcome is :held(most, findings)
      and most == numbered_lines_of_longer(first, second)
      and (findings is not none) == (need is :findings(_))
  }

  :agreed(cast) = verdict else return outcome is :not_entered
  match need {
    :totals_and_counts(pair) =>
      outcome is :agreed(:counts(counts)) and piles.are_counts_of(counts, cast, pair)
    :piles(pair) => outcome is :agreed(:piles(sorted))
      and sorted.placed == cast.map(ballot => piles.pile_of(ballot, pair))
    :verdicts | :findings(_) | :totals =>
      outcome is :agreed(:ballot_count(count)) and count == cast.size
  }
}

// With a list, it isn't counted unless it's listed, with the size that it has.
pub spec fn Batch.has_listed_size(self, list: BatchList?) -> Bool {
  (:agreed(cast), some(sizes)) = (@verdict, list) else return true
  sizes.get(@name) == cast.size
}

// Whether what was entered has no more ballots than this, counted or not.
pub spec fn Batch.fits_in(self, size: Int) -> Bool {
  match @verdict {
    :agreed(cast) => cast.size <= size
    :held(first, second) => (first?.numbered_line_count() else 0) <= size
      and (second?.numbered_line_count() else 0) <= size
    :not_entered => true
  }
}

pub spec fn Batch.was_read_against(self, list: BatchList?) -> Bool {
  @verdict is not :not_entered and @has_listed_size(list)
}

pub fn Batch.is_held(self) -> Bool {
  claim result == (@verdict is :held(_, _))

  @outcome is :held(_, _)
}

pub fn Batch.is_entered(self) -> Bool {
  claim result == (@verdict is not :not_entered)

  @outcome is not :not_entered
}

pub fn Batch.is_agreed(self) -> Bool {
  claim result == (@verdict is :agreed(_))

  @outcome is :agreed(_)
}

// The ballots that it adds to the count.
pub fn Batch.ballot_count(self) -> Int {
  claim result == if @verdict is :agreed(cast) { cast.size } else { 0 }

  match @outcome {
    :held(_, _) | :not_entered => 0
    :agreed(:ballot_count(count)) => count
    :agreed(:counts(counts)) => counts.for_a + counts.for_b + counts.neither
    :agreed(:piles(sorted)) => sorted.ballot_count
  }
}

// The lines with a ballot's number in the longer of its entries, whether or not they're sound.
pub fn Batch.most_numbered_lines(self) -> Int {
  claim every size: BatchSize { (result <= size) == @fits_in(size) }

  if @outcome is :held(most, _) { most } else { @ballot_count() }
}

fn numbered_lines_of_longer(first: Entry?, second: Entry?) -> Int {
  max(first?.numbered_line_count() else 0, second?.numbered_line_count() else 0)
}

pub fn Batch.not_entered(name: Str, need: ProofOnly<Need>) -> Batch {
  Batch { name, outcome: :not_entered, verdict: proof_only(:not_entered), need }
}

// The two folders of entries, and what's asked of every batch in them.
pub data Source {
  first: Path,
  second: Path,
  project_count: ProjectCount,
  list: BatchList?,
  need: Need,
}

// Reads the entries that are there, and adds the batch to the tally if the totals are needed.
pub fn Batch.read(source: Source, name: Str, entered: Entered, edit counted: Tally) -> Batch {
  spec as_listed = batch_list.expected(source.list, name)

  claim if succeeds { result.name == name and identical(result.need, source.need) }

  // Its verdict is that of its own two files, or it's held if one is missing.
  claim if succeeds and entered is :both {
    any read_entry(one_folder, one_name) returned first {
      any read_entry(other_folder, other_name) returned second {
        one_folder == source.first
          and other_folder == source.second
          and one_name == name
          and other_name == name
          and result.verdict == batches.judge(first, second, name, source.project_count, as_listed)
      }
    }
  }

  claim if succeeds and entered is not :both { result.is_held() }
  claim if succeeds { result.was_read_against(source.list) }

  // What `check` prints of a held batch is its own findings, which always give a reason.
  claim if succeeds
      and source.need is :findings(checker)
      and result.verdict is :held(first, second) {
    batches.has_fault(first, second, as_listed)
      and result.outcome is :held(_, some(findings))
      and findings == printing.text_of(checker.findings(name, first, second, as_listed))
  }

  claim if succeeds and source.need.has_totals() {
    every a: Project, b: Project {
      counted.count(a, b)
        == (old counted).count(a, b) + batches.share_of_total(result.verdict, a, b)
    }
  }

  first: List<u8>? = if entered is :second { none } else { read_entry(source.first, name) }
  second: List<u8>? = if entered is :first { none } else { read_entry(source.second, name) }

  expected = batch_list.expected(source.list, name)
  verdict = batches.judge(first, second, name, source.project_count, expected)
  if source.need.has_totals() { batches.add_to_tally(verdict, edit counted) }
  outcome = outcome_of(name, verdict, expected, source.need)
  Batch { name, outcome, verdict: proof_only(verdict), need: proof_only(source.need) }
}

fn read_entry(folder: Path, name: Str) -> List<u8> {
  claim if succeeds {
    any io.read(_, _) returned contents { result == contents }
  }

  file = "{name}.txt"
  io.read("{folder}/{file}")
}

fn outcome_of(name: Str, verdict: Verdict, expected: Expected, need: Need) -> Outcome {
  claim is_outcome_of(result, verdict, need)

  match verdict {
    :agreed(cast) => match need {
      :totals_and_counts(pair) => :agreed(:counts(piles.count(cast, pair)))
      :piles(pair) => :agreed(:piles(piles.sort(cast, pair)))
      :verdicts | :findings(_) | :totals => :agreed(:ballot_count(cast.size))
    }
    :held(first, second) if need is :findings(checker) => {
      var findings = printing.text_of(checker.findings(name, first, second, expected))
      findings.shrink_to_fit()
      :held(numbered_lines_of_longer(first, second), findings)
    }
    :held(first, second) => :held(numbered_lines_of_longer(first, second), none)
    :not_entered => :not_entered
  }
}
