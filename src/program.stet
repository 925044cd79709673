// Checks code, and turns its labels into positions.
import ./code { Code }
import ./instructions { Instruction, is_block, is_closed }

// Code that's ready to run, as often as you like.
pub type Program {
  internal readonly master: List<Instruction>,
  internal readonly blocks: List<List<Instruction>>,
}
  claim is_closed(@master) and every block in @blocks { is_block(block) }
  claim every each in @master { each.opcode is not :add_thread }
  claim every each in @master {
    if each.opcode is :spawn { 0 <= each.constant < @blocks.size }
  }

pub type BuildError =
  | unknown_label(Text)
  | repeated_label(Text)
  | spawn_in_thread
  | add_thread_in_master

BuildError is Shown {
  fn text(self) -> Text {
    match self {
      :unknown_label(label) => "a jump goes to \"{label}\", and its code has no such label"
      :repeated_label(label) => "the label \"{label}\" is in the same code twice"
      :spawn_in_thread => "only the master can spawn"
      :add_thread_in_master => "only a thread can add a thread"
    }
  }
}

// Each block has labels of its own, so no jump can enter or leave one.
pub fn Program.new(master: Code) -> Program fails BuildError {
  claim never panics

  if master.blocks.any(block => not block.blocks.is_empty()) { fail :spawn_in_thread }
  if master.instructions.any(each => each.opcode is :add_thread) { fail :add_thread_in_master }
  Program { master: assemble(master), blocks: master.blocks.map(block => assemble(block)) }
}

fn assemble(code: Code) -> List<Instruction> fails BuildError {
  claim if succeeds {
    is_closed(result) and result.size == code.instructions.size + 1
  }

  // Nothing changes but where the jumps go.
  claim if succeeds {
    every at, each in code.instructions {
      result[at]
        == if each.is_jump() { Instruction { ..each, constant: result[at].constant } } else { each }
    }
  }

  var positions = Map<Text, Int>()
  for mention in code.labels {
    invariant every _, position in positions { 0 <= position <= code.instructions.size }

    if positions.has(mention.label) { fail :repeated_label(mention.label) }
    positions[mention.label] = mention.position
  }

  var assembled = code.instructions + [Instruction { opcode: :end }]
  for jump in code.jumps {
    target = positions.get(jump.label) else fail :unknown_label(jump.label)
    assembled[jump.position].constant = target
  }

  assembled
}
