// The master core, which runs a program from its first instruction to its last.
import ./core { Core }
import ./faults { Fault, OutOfCycles }
import ./machine { Machine }
import ./program { Program }
import ./report { Report }

pub fn run(program: Program, machine: Machine) -> Report {
  var master = Core {}
  loop {
    stop = master.run(program.master)
    if master.due >= machine.max_cycles { fail OutOfCycles { max_cycles: machine.max_cycles } }
    match stop {
      :pause => {}
      :end => {
        return Report { cycles: master.due + 1, work: master.work + 1, registers: master.registers }
      }
      :fault(cause) => fail Fault { cause, position: master.position, cycle: master.due }
    }
  }
}
