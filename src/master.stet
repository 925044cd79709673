// The master core, which runs a program from its first instruction to its last.
import ./code { Program }
import ./core { Core }
import ./faults { Fault }
import ./report { Report }

pub fn run(program: Program) -> Report {
  var master = Core {}
  match master.run(program.master) {
    :end => Report { work: master.work + 1, registers: master.registers }
    :fault(cause) => fail Fault { cause, position: master.position }
  }
}
