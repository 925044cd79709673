// Checks code, and turns its labels into positions.
import json
import ./code { Code, Mention }
import ./instructions { Instruction, is_block, is_closed }

// Code that's ready to run, as often as you like.
pub type Program {
  internal readonly master: List<Instruction>,
  internal readonly blocks: List<AssembledBlock>,
}
  claim is_closed(@master) and every block in @blocks { is_block(block.instructions) }
  claim every each in @master { each.opcode is not :add_thread }
  claim every each in @master {
    if each.opcode is :spawn { 0 <= each.constant < @blocks.size }
  }

// The code for a launch's threads, with its labels turned into positions.
internal data AssembledBlock {
  instructions: List<Instruction>,
  // Whether any of them is an add_thread. If none is, a launch can't put more units to work than it
  // has threads left, and so it can set a later deadline.
  adds_threads: Bool,
}

pub type Mistake =
  | unknown_label(Text)
  | repeated_label(Text)
  | spawn_in_thread
  | add_thread_in_master

// A mistake in a program's code. Its position counts from 0, in the block that the master spawns at
// spawn_position, or in the master's code if that's none. A repeated label is at the instruction
// that it marks the second time.
pub data BuildError { mistake: Mistake, spawn_position: Int?, position: Int }

BuildError is Shown {
  fn text(self) -> Text {
    problem = match @mistake {
      :unknown_label(label) => "a jump goes to {json.quote(label)}, and its code has no such label"
      :repeated_label(label) => "the label {json.quote(label)} is in the same code twice"
      :spawn_in_thread => "only the master can spawn"
      :add_thread_in_master => "only a thread can add a thread"
    }

    owner = @spawn_position.map(at => "the block that instruction {at} spawns") else "the master"
    "{problem}, at instruction {@position} of {owner}"
  }
}

// Whether this code has that mistake at that position.
spec fn BuildError.is_in(self, code: Code) -> Bool {
  opcode = code.instructions.get(@position)?.opcode
  match @mistake {
    :unknown_label(label) => code.jumps.has(Mention { label, position: @position })
      and every mention in code.labels { mention.label != label }
    :repeated_label(label) => any at, mention in code.labels {
      mention == Mention { label, position: @position }
        and any earlier in 0..at { code.labels[earlier].label == label }
    }
    :spawn_in_thread => @spawn_position is not none and opcode is some(:spawn)
    :add_thread_in_master => @spawn_position is none and opcode is some(:add_thread)
  }
}

// Each block has labels of its own, so no jump can enter or leave one.
pub fn Program.new(master: Code) -> Program fails BuildError {
  claim never panics

  // A refusal names the master or one of its blocks, and that mistake is at that place in it.
  claim if fails BuildError(error) {
    if error.spawn_position is some(at) {
      master.instructions.get(at) is some(spawn)
        and spawn.opcode is :spawn
        and error.is_in(master.blocks[spawn.constant].code)
    } else {
      error.is_in(master)
    }
  }

  for index, block in master.blocks {
    invariant every checked in master.blocks[..index] {
      every each in checked.code.instructions { each.opcode is not :spawn }
    }

    if block.code.instructions.find_where(each => each.opcode is :spawn) is some(position) {
      fail BuildError { mistake: :spawn_in_thread, spawn_position: block.spawn_position, position }
    }
  }

  if master.instructions.find_where(each => each.opcode is :add_thread) is some(position) {
    fail BuildError { mistake: :add_thread_in_master, spawn_position: none, position }
  }

  Program {
    master: assemble(master, none),
    blocks: master.blocks.map(block => {
      instructions = assemble(block.code, block.spawn_position)
      adds_threads = instructions.any(each => each.opcode is :add_thread)
      AssembledBlock { instructions, adds_threads }
    }),
  }
}

fn assemble(code: Code, spawn_position: Int?) -> List<Instruction> fails BuildError {
  claim if succeeds {
    is_closed(result) and result.size == code.instructions.size + 1
  }

  // Nothing changes but where the jumps go.
  claim if succeeds {
    every at, each in code.instructions {
      result[at]
        == if each.is_jump() { Instruction { ..each, constant: result[at].constant } } else { each }
    }
  }

  claim if succeeds and every each in code.instructions { each.opcode is not :spawn } {
    is_block(result)
  }

  claim if fails BuildError(error) { error.spawn_position == spawn_position and error.is_in(code) }

  var positions = Map<Text, Int>()
  for at, mention in code.labels {
    invariant every label: Text {
      positions.has(label) == any earlier in 0..at { code.labels[earlier].label == label }
    }

    invariant every _, position in positions { 0 <= position <= code.instructions.size }

    if positions.has(mention.label) {
      fail BuildError {
        mistake: :repeated_label(mention.label),
        spawn_position,
        position: mention.position,
      }
    }

    positions[mention.label] = mention.position
  }

  var assembled = code.instructions + [Instruction { opcode: :end }]
  for jump in code.jumps {
    target = positions.get(jump.label) else fail BuildError {
      mistake: :unknown_label(jump.label),
      spawn_position,
      position: jump.position,
    }

    assembled[jump.position].constant = target
  }

  assembled
}
