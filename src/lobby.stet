// Shares out the shoppers' connections. If those who wait or leave could take them all, later
// arrivals couldn't join the draw, and admitted shoppers couldn't reconnect.
import ./hall { database }
import ./memory
import ./presence
import ./protocol { Account }
import ./relay

pub type Lobby { connections: Int, pub readonly crowded_above: Int, full_above: Int }

pub fn Lobby.new(connections: Int) -> Lobby {
  Lobby {
    connections,
    crowded_above: connections * 3 / 4,
    full_above: connections - connections / 8,
  }
}

pub fn Lobby.unused_connections(self) -> Int { @connections - presence.session_count() }

// Whether those who are only waiting should be asked to call back.
pub fn Lobby.is_crowded(self) -> Bool {
  sessions = presence.session_count()

  // With a full line, those who wait could keep a long reply from ever finding memory. A few of
  // them can't.
  sessions > @crowded_above or (sessions > @crowded_above / 4 and memory.is_short())
}

// Whether to turn away anyone whose first line would have to wait for the disk.
pub fn Lobby.is_full(self) -> Bool { presence.session_count() > @full_above }

// A departure holds its connection for as long as the disk or the store takes. So departures leave
// a connection for each room in the store, and one for reconnecting, though one may always go
// ahead.
pub fn Lobby.allows_departure(self, account: Account) -> Bool {
  hall = database.state()
  uses_own_room =
    hall.inside.has(account) and not relay.has_call(account) and not presence.is_departing(account)
  rooms = max(hall.limit, hall.inside.size())
  uses_own_room or presence.departure_count() < max(@connections - rooms - 1, 1)
}
