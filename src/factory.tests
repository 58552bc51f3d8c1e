// The factory that the scenes take place in, and the calls that they make to its server.
import calls { Edit, Seen }
import time
import extra/data_table { Query }
import server/scenarios { TestClient, move_clock }
import /share/moisture { Limits, Moisture }
import /share/pallet_label { TypedLabel }
import /share/period { Period }
import /share/status { Status }
import /share/travel { TravelMinutes }
import ./checks
import ./corrections { Details }
import ./decisions
import ./incidents
import ./lines { Setup }
import ./pallet_record
import ./pallets
import ./people { invited }
import ./recall
import ./rows/pallet_row { Product }
import ./standing { Standing }
import ./stops { StopEntry, StopStanding }

// Olga is an operator, and Quinn is quality staff.
pub data Factory { olga: TestClient, quinn: TestClient }

const usual_limits = Limits { lowest: 11.00, highest: 12.50 }

pub fn short_goods() -> Setup {
  Setup { name: "Short goods", travel_minutes: 120, limits: usual_limits }
}

// Sets up line 1, whose pasta takes two hours to reach packing unless you say otherwise.
pub fn open_factory(travel_minutes: TravelMinutes = 120) -> Factory {
  factory = Factory { olga: invited("olga").0, quinn: invited("quinn", :quality).0 }
  _ = factory.quinn.send(Server.lines.add(Setup { ..short_goods(), travel_minutes }))
  factory
}

// Sets up line 2.
pub fn Factory.add_long_goods(
  self,
  travel_minutes: TravelMinutes = 120,
  limits: Limits = usual_limits,
) {
  _ = @quinn.send(Server.lines.add(Setup { name: "Long goods", travel_minutes, limits }))
}

// Scenes start just after 09:00 on this day, so any earlier time can be logged at once.
pub fn at(clock: Str) -> Moment {
  time.parse("2027-03-01T{clock}:00Z") else panic("not a time")
}

pub const good: Moisture = 12.00
pub const wet: Moisture = 13.10

pub fn Factory.set_travel(self, travel_minutes: TravelMinutes) {
  was = copy @quinn.send(Server.lines.list())[0].setup
  _ = @quinn.send(Server.lines.update(1, Edit.of(was, Setup { ..was, travel_minutes })))
}

// Returns the check's number.
pub fn Factory.log_check(self, clock: Str, moisture: Moisture, line: Int = 1) -> Int {
  @olga.send(Server.checks.log(line, moisture, at(clock), "")).number
}

// When each check was sampled, earliest first.
pub fn Factory.sample_times(self) -> List<Moment> {
  @olga.send(Server.checks.list(Query { sort: "sampled_at" })).rows.map(it => it.sampled_at)
}

// Returns whether it was held at once. `within` is the stop that Olga confirms.
pub fn Factory.log_pallet(
  self,
  label: Str,
  began: Str,
  ended: Str,
  line: Int = 1,
  within: Int? = none,
) -> Bool {
  typed = TypedLabel.of(label) else panic("not a label")
  @olga.send(Server.pallets.log(line, typed, "Penne", at(began), at(ended), within)).is_held
}

pub fn Factory.details(self, label: Str) -> Details {
  @olga.send(Server.pallet_record.find(label)).details
}

// Leaves alone whatever isn't given.
pub fn Factory.correct(
  self,
  label: Str,
  began: Str? = none,
  ended: Str? = none,
  product: Product? = none,
  line: Int? = none,
) {
  was = @details(label)
  corrected = Details {
    line_id: line else was.line_id,
    product: product else was.product,
    began: began.map(clock => at(clock)) else was.began,
    ended: ended.map(clock => at(clock)) else was.ended,
  }

  _ = @olga.send(Server.corrections.correct_pallet(label, Edit.of(was, corrected)))
}

// Sets up a failure, check 2, whose period is packed from 04:00 to 06:00. It holds B and C, and
// leaves A and D clear.
pub fn factory_with_failure() -> Factory {
  plant = open_factory()
  _ = (
    plant.log_check("02:00", good),
    plant.log_check("03:00", wet),
    plant.log_check("04:00", good),
  )
  _ = (plant.log_pallet("A", "03:00", "04:00"), plant.log_pallet("B", "04:00", "05:00"))
  _ = (plant.log_pallet("C", "05:00", "06:00"), plant.log_pallet("D", "06:00", "07:00"))
  plant
}

// It's 17:00, and the travel time is four hours.
pub fn afternoon_factory() -> Factory {
  plant = open_factory(travel_minutes: 240)
  move_clock(8h)
  plant
}

// Adds a failure, check 2, whose period is packed from 12:00 to 14:00 if the line doesn't stop.
pub fn after_usual_checks() -> Factory {
  plant = afternoon_factory()
  _ = (plant.log_check("08:00", good), plant.log_check("09:00", wet))
  _ = plant.log_check("10:00", good)
  plant
}

pub fn Factory.period(self, failure: Int) -> Period? {
  @olga.send(Server.incidents.report(failure)).incident.packed
}

pub fn between(from: Str, until: Str?) -> Period {
  Period { from: at(from), until: until.map(clock => at(clock)) }
}

// The pallets as a screen would show them now.
pub fn Factory.seen(self, labels: [Str]) -> Seen<List<Standing>> {
  Seen.of(labels.map(label => @olga.send(Server.pallet_record.find(label)).pallet.standing))
}

// The failures that hold each pallet.
pub fn Factory.holds(self, labels: [Str]) -> List<List<Int>> {
  labels.map(label => @olga.send(Server.pallet_record.find(label)).pallet.holds)
}

// Those of them whose periods no longer reach it.
pub fn Factory.holds_outside(self, labels: [Str]) -> List<List<Int>> {
  @seen(labels).value.map(it => it.outside)
}

pub fn Factory.statuses(self, labels: [Str]) -> List<Status> {
  @seen(labels).value.map(it => it.status)
}

// The labels on these failures' recall list.
pub fn Factory.to_recall(self, failures: List<Int>) -> List<Text> {
  @quinn.send(Server.recall.list(failures)).map(it => it.label)
}

pub fn Factory.ship(self, labels: [Str]) { @olga.send(Server.decisions.ship(@seen(labels), "")) }

pub fn Factory.take_back(self, labels: [Str]) {
  @quinn.send(Server.decisions.take_back(@seen(labels), "Recalled"))
}

pub fn Factory.release(self, labels: [Str], failures: List<Int>) {
  _ = @quinn.send(Server.decisions.release(@seen(labels), failures, "Retested at 12.1%"))
}

pub fn Factory.scrap(self, labels: [Str]) {
  @quinn.send(Server.decisions.scrap(@seen(labels), "Too wet"))
}

// Returns how many holds that placed.
pub fn Factory.void_check(self, number: Int) -> Int {
  @quinn.send(Server.corrections.void_check(number, "Wrong sample"))
}

pub fn stop_entry(began: Str, ended: Str? = none) -> StopEntry {
  StopEntry { began: at(began), ended: ended.map(clock => at(clock)), note: "" }
}

// Returns how many holds that placed, as the next two do. `within` are the pallets that Olga
// confirms.
pub fn Factory.log_stop(
  self,
  began: Str,
  ended: Str?,
  line: Int = 1,
  within: List<Text> = [],
) -> Int {
  @olga.send(Server.stops.log(line, stop_entry(began, ended), [], within))
}

pub fn Factory.restart(self, number: Int, clock: Str) -> Int {
  @olga.send(Server.stops.restart(number, at(clock)))
}

// `ended` is the stop's end, as Quinn saw it.
pub fn Factory.void_stop(self, number: Int, ended: Str?, replacement: StopEntry? = none) -> Int {
  shown = StopStanding { number, ended: ended.map(clock => at(clock)) }
  @quinn.send(Server.stops.void(Seen.of(shown), "Wrong times", replacement))
}
