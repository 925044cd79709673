// The master core, which runs a program from its first instruction to its last.
import ./bus { Bus }
import ./core { Core }
import ./faults { Fault }
import ./machine { Machine }
import ./program { Program }
import ./report { Report }

pub fn run(program: Program, edit memory: [Int], machine: Machine) -> Report {
  var master = Core {}, bus = Bus.new(machine)
  loop {
    bus.advance(master.due, edit memory)
    match master.run(program.master, edit memory, edit bus) {
      :pause => {}
      :end => {
        if master.waits_for_stores(bus.now) { continue }
        master.step(1)
        return Report { cycles: master.due, work: master.work, registers: master.registers }
      }
      :fault(cause) => fail Fault { cause, position: master.position, cycle: bus.now }
    }
  }
}
