// A realistic night's work, for tests of whole screens and for screenshots.
import /share/moisture { Limits, Moisture, Percent }
import /share/pallet_label { TypedLabel }
import ./checks
import ./factory { Factory, at, open_factory }
import ./pallets
import ./rows/pallet_row { Product }

// Short goods had two wet checks in the small hours, and Long goods is failing now.
pub fn busy_day() -> Factory {
  plant = open_factory()
  plant.add_long_goods(travel_minutes: 270, limits: Limits { lowest: 11.50, highest: 12.50 })
  log_pallets(plant, 1, "SG", "Penne rigate 500 g", 45m, 0, 7)
  log_pallets(plant, 2, "LG", "Spaghetti no. 5, 1 kg", 70m, 0, 10)
  plant.ship(["SG-0410", "SG-0411", "SG-0412", "SG-0413", "SG-0416", "LG-0410", "LG-0411"])
  log_hourly_checks(plant, 1, [
    1180, 1205, 1230, 1310, 1285, 1220, 1190, 1175, 1195, 1160, 1185, 1200,
  ])
  log_hourly_checks(plant, 2, [
    1200, 1190, 1215, 1205, 1180, 1195, 1210, 1200, 1185, 1165, 1160, 1120,
  ])
  log_pallets(plant, 1, "SG", "Penne rigate 500 g", 45m, 7, 15)
  plant.scrap(["SG-0417"])
  plant.release(["SG-0419"], [4, 5])
  _ = plant.log_stop("06:00", "06:30")
  plant
}

fn log_pallets(
  plant: Factory,
  line: Int,
  prefix: Str,
  product: Product,
  each_takes: Duration,
  first: Int,
  end: Int,
) {
  for i in first..end {
    label = TypedLabel.of("{prefix}-0{410 + i}") else never
    began = at("00:00") - 170m + each_takes * i
    _ = plant.olga.send(Server.pallets.log(line, label, product, began, began + each_takes))
  }
}

fn log_hourly_checks(plant: Factory, line: Int, hundredths: [Int]) {
  for i, units in hundredths {
    moisture = Moisture.of(Percent.units(units)) else never
    _ = plant.olga.send(Server.checks.log(line, moisture, at("00:00") - 140m + 1h * i, ""))
  }
}
