// Who may do what. Everyone who is signed in may read all of the factory's rows, and each mutation
// begins by asking `permit`.
import calls
import server/backend { Tx, User }
import ./roles { Role }
import ./rows/check_row { Check, CheckNumber }
import ./rows/line_row { Line, LineId }
import ./rows/pallet_row { Pallet }
import ./rows/stop_row { Stop, StopNumber }
import ./state { database, State }

pub type Action =
  | log_checks
  | log_pallets
  | log_stops
  | log_old_times
  | correct_pallets
  | void_checks
  | void_stops
  | ship
  | release
  | scrap
  | take_back
  | set_up_lines
  | manage_people

// A higher rank doesn't include a lower one, so an admin can't lift a hold.
table may(role: Role, action: Action) -> Bool {
  :operator             | :log_checks or :log_pallets or :ship => true
  :operator or :quality | :correct_pallets or :log_stops       => true
  :quality              | :log_checks or :void_checks or :log_old_times => true
  :quality              | :release or :scrap or :take_back     => true
  :quality              | :void_stops                          => true
  :quality or :admin    | :set_up_lines or :manage_people      => true
  _                     | _                                    => false
}

table refusal(action: Action) -> Str {
  :log_checks      => "Only operators and quality staff can log a check."
  :log_pallets     => "Only operators can log a pallet."
  :log_stops       => "Only operators and quality staff can log a stop or a restart."
  :log_old_times   => "That's over 14 days ago. Check the date, or ask quality staff to enter it."
  :correct_pallets => "Only operators and quality staff can correct a pallet."
  :void_checks     => "Only quality staff can void a check."
  :void_stops      => "Only quality staff can void a stop."
  :ship            => "Only operators can mark a pallet as shipped."
  :release         => "Only quality staff can lift a hold."
  :scrap           => "Only quality staff can scrap a pallet."
  :take_back       => "Only quality staff can take a shipped pallet back into stock."
  :set_up_lines    => "Only quality staff and admins can set up a line."
  :manage_people   => "Only quality staff and admins can manage people."
}

// The page asks for this, so that it offers just what the server would allow.
pub fn allowed(role: Role) -> List<Action> { Action.all.filter(action => may(role, action)) }

pub fn permit(tx: Tx, action: Action) {
  if not may(roles.with_rank(tx.role), action) { fail calls.forbidden(refusal(action)) }
}

// A member's address, even if they've been disabled. It's none unless the user may see addresses.
pub fn email(user: User, member_id: Str) -> Text? {
  claim if succeeds { (result is none) == (user.role < Role.quality.rank()) }

  if roles.with_rank(user.role) is not :quality | :admin { return none }
  database.members().get(member_id)?.name else panic("a member is missing")
}

pub fn line(db: State, id: LineId) -> Line {
  db.lines.get(id) else fail calls.not_found("There's no such line.")
}

pub fn check(db: State, number: CheckNumber) -> Check {
  db.checks.get(number) else fail calls.not_found("There's no such check.")
}

pub fn stop(db: State, number: StopNumber) -> Stop {
  db.stops.get(number) else fail calls.not_found("There's no such stop.")
}

pub fn pallet(db: State, label: Str) -> Pallet {
  db.pallets.get(label) else fail calls.not_found("No pallet has that label.")
}
