// What a person has to measure with, and which of it to use next.
import json { Json }
import ./evidence { Evidence }
import ./length { Length, Measure }
import ./nut { Pairing }
import ./reading { Reading, Tool }
import ./thread { Thread, Wear }

// Even a short bolt has about this many ridges to count.
const usual_count = 12

pub data Bench { tools: List<Tool> = [], has_gauge: Bool = false, nuts: List<Thread> = [] }
pub Bench is Json

pub type Question = diameter(Tool) | ridges(Tool) | leaf | trial(Thread)

pub fn Bench.is_empty(self) -> Bool { @tools.is_empty() and not @has_gauge and @nuts.is_empty() }

// The finest tool comes first.
pub fn Bench.diameter_tools(self) -> List<Tool> {
  [Tool.micrometer, :calipers, :ruler].filter(tool => @tools.has(tool))
}

// A micrometer has no scale to lay along a bolt.
pub fn Bench.ridge_tools(self) -> List<Tool> {
  [Tool.ruler, :calipers].filter(tool => @tools.has(tool))
}

// Returns none if the bolt is identified, or if nothing on this bench is likely to narrow it down.
pub fn Bench.next_question(self, evidence: Evidence, threads: [Thread]) -> Question? {
  claim if result is some(question) { @can_answer(question) }
  claim if result is some(:trial(nut)) {
    every reading in evidence.readings { not (reading is :trial(tried, _) and tried == nut) }
  }

  if evidence.verdict(threads) is :found(_) | :nothing_fits { return none }
  open = @questions().filter(question => not evidence.readings.any(it => answers(it, question)))
  if open.first_where(question => is_basic(question, evidence)) is some(basic) { return basic }

  running = evidence.running(threads)
  if running is [only] {
    // A short count isn't asked for again, since the bolt may have no more ridges.
    return open.first_where(question => {
      question == :trial(only) or (question == :leaf and not evidence.has_sure_pitch())
    })
  }

  best = try open.min_by(question => confusions(question, running, evidence.wear))
  if confusions(best, running, evidence.wear) < running.size * running.size { best } else { none }
}

spec fn Bench.can_answer(self, question: Question) -> Bool {
  match question {
    :diameter(tool) => @tools.has(tool)
    :ridges(tool) => @tools.has(tool) and tool != :micrometer
    :leaf => @has_gauge
    :trial(nut) => @nuts.has(nut)
  }
}

// What would help if the person borrowed a ruler or calipers, or bought one nut.
pub fn question_worth_a_trip(evidence: Evidence, threads: [Thread]) -> Question? {
  // Nobody is sent out for a nut that can't be theirs, or for the size of one that bound.
  claim if result is some(:trial(nut)) { evidence.admits(nut) and not evidence.has_bound(nut) }

  shop = Bench { tools: [:ruler, :calipers], nuts: evidence.running(threads) }
  shop.next_question(evidence, threads)
}

fn Bench.questions(self) -> List<Question> {
  var questions = @diameter_tools().map(tool => Question.diameter(tool))
  if @has_gauge { questions.push(:leaf) }
  questions
    + @ridge_tools().map(tool => Question.ridges(tool))
    + @nuts.map(nut => Question.trial(nut))
}

// A reading also answers the same question for any coarser tool.
fn answers(reading: Reading, question: Question) -> Bool {
  match (reading, question) {
    (:diameter(used, _), :diameter(tool)) | (:ridges(used, _, _), :ridges(tool)) =>
      Int(used) >= Int(tool)
    (:leaf(_), :leaf) => true
    (:trial(tried, _), :trial(nut)) => tried == nut
    else => false
  }
}

// Every bolt gets a diameter and a pitch first, if there's a tool for them.
fn is_basic(question: Question, evidence: Evidence) -> Bool {
  match question {
    :diameter(_) => not evidence.has_diameter()
    :ridges(_) | :leaf => not evidence.has_pitch()
    :trial(_) => false
  }
}

// Supposes that the bolt is each of the threads in turn, and adds up how many its answer would
// leave.
fn confusions(question: Question, running: [Thread], wear: Wear) -> Int {
  running.sum(bolt => {
    reading = usual_answer(question, bolt, wear)
    Int(running.count(thread => reading.fits(thread, wear)))
  })
}

fn usual_answer(question: Question, bolt: Thread, wear: Wear) -> Reading {
  match question {
    :diameter(tool) => :diameter(tool, in_millimeters((bolt.diameter + bolt.thinnest(wear)) / 2))
    :ridges(tool) => :ridges(tool, usual_count, in_millimeters(usual_count * bolt.pitch.step()))
    :leaf => :leaf(bolt.pitch)
    :trial(nut) => :trial(nut, Pairing { nut, bolt, wear }.usual_outcome())
  }
}

fn in_millimeters(length: Length) -> Measure { Measure { length, unit: :millimeters } }
