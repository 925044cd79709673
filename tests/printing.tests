// In a printed report, a count has commas, and a number that names something has none.
import random { Rng }
import spawn { Access, Code, Program, Race, RaceGroup, Report, ThreadId, ThreadRun, UnitReport }
import ./support/helpers { run_alone }

test "at any size, a count is printed with commas and a name without" (seed: u32) {
  var rng = random.new(seed), report = run_alone(Program.new(Code.new()))
  (report.cycles, report.master_cycles) = (figure(edit rng), figure(edit rng))
  (report.work, report.master_work) = (figure(edit rng), figure(edit rng))
  (report.threads, report.launches) = (figure(edit rng), figure(edit rng))
  id = ThreadId { launch: figure(edit rng), number: figure(edit rng) }
  report.longest_thread = ThreadRun { id, unit: 0, start: 0, end: 0, work: figure(edit rng) }
  report.units = List.filled_by(1001, _ => random_unit(edit rng))
  report.races = [random_group(edit rng)]
  expect_printed_in_place(report)
}

// A number of 1 to 18 digits.
fn figure(edit rng: Rng) -> Int { rng.below(10.pow(1 + rng.below(18))) }

fn random_unit(edit rng: Rng) -> UnitReport {
  (threads, work) = (figure(edit rng), figure(edit rng))
  UnitReport { threads, work, busy: figure(edit rng), idle: figure(edit rng) }
}

fn random_group(edit rng: Rng) -> RaceGroup {
  (earlier, later) = (random_access(edit rng), random_access(edit rng))
  first = Race { launch: figure(edit rng), word: figure(edit rng), earlier, later }
  RaceGroup { spawn_position: figure(edit rng), count: figure(edit rng), first }
}

fn random_access(edit rng: Rng) -> Access {
  (thread, position) = (figure(edit rng), figure(edit rng))
  Access { thread, kind: :store, position, cycle: figure(edit rng) }
}

// Each line of the printed report has the figures that README.md shows there, in that order.
pub fn expect_printed_in_place(report: Report) {
  var lines: List<List<Text>> = [
    counts([report.cycles, report.master_cycles]),
    counts([report.work, report.master_work]),
    counts([report.threads, report.launches]),
    report.longest_thread.map(run => counts([run.work]) + names([run.id.number, run.id.launch]))
      else [],
    [],
    [],
  ]

  for index, unit in report.units {
    lines.push(names([index]) + counts([unit.threads, unit.work, unit.busy, unit.idle]))
  }

  if report.races is some(groups) {
    lines.push([])
    if groups.is_empty() { lines.push([]) }
    for group in groups {
      race = group.first
      lines.push(counts([group.count]) + names([group.spawn_position, race.word, race.launch]))
      for access in [race.earlier, race.later] {
        lines.push(names([access.thread, access.position, access.cycle]))
      }
    }
  }

  expect "{report}".lines().map(figures_in) == lines
}

fn counts(numbers: [Int]) -> List<Text> { numbers.map(number => number.with_commas()) }
fn names(numbers: [Int]) -> List<Text> { numbers.map(number => "{number}") }

fn figures_in(line: Str) -> List<Text> {
  words: List<Text> = line.words().map(word => "{word.trim_chars(punctuation)}")
  words.filter(word => word.bytes.any(byte => byte.is_digit()))
}

const punctuation = ascii_set("():")
