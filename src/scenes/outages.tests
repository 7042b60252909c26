// Cuts off a machine in a scene. The simulated network acknowledges bytes that it's holding back,
// as a real one wouldn't, so such a scene has to run by `main.with_outages`, which counts them.
import fake_net { Network }
import net
import server/scenarios { heal_network, host, partition }

pub shared port Outages = HeldBytes { begin, end, hold, held_for }

// How much has been written to each machine that's cut off, since it was.
pub data HeldBytes { machines: Map<Text, Size> = Map() }

pub fn HeldBytes.begin(edit self, machine: Str) { @machines[machine] = 0 }

pub fn HeldBytes.end(edit self) { @machines.clear() }

pub fn HeldBytes.hold(edit self, machine: Str, size: Size) {
  if edit @machines.get(machine) is some(held) { held += size }
}

pub fn HeldBytes.held_for(self, machine: Str) -> Size { @machines.get(machine) else 0 }

pub data CountingNet {}

pub CountingNet is Net {
  fn write_counted(self, c: net.Conn, bytes: [u8], idle: Duration) -> Net.write_counted {
    result = Net.write_counted(c, bytes, idle)
    if result is :sent(size) and Network.across(c.id()) is some(machine) {
      Outages.hold(machine, size)
    }

    result
  }

  fn unacked_bytes(self, c: net.Conn) -> Int {
    max(Net.unacked_bytes(c), Outages.held_for(Network.across(c.id()) else ""))
  }

  forward listen, listen_as, accept, connect, connect_public, read, write, write_pieces, read_some
  forward peek, write_some, wait_for_any, wait_for_close, bytes_written, peer_key, cancel_on_close
  forward shutdown, cancel_holder, close, reset_on_close, is_open, keep_open, attach_to_task
}

// Nothing passes either way until `restore_network`, and connections stay open.
pub fn cut_off(machine: Str) {
  partition([host(machine)])
  Outages.begin(machine)
}

pub fn restore_network() {
  heal_network()
  Outages.end()
}
