// Names for the example's products and stations, which any test can use, as in `example.meringue`.

fn product_named(name: Str) -> ProductId {
  ProductId(example_products.find_where(product => product.name == name) else panic("it's listed"))
}

pub const sourdough_loaf = product_named("Sourdough loaf")
pub const sesame_bagel = product_named("Sesame bagel")
pub const croissant = product_named("Croissant")
pub const frangipane_tart = product_named("Frangipane tart")
pub const meringue = product_named("Meringue")

pub const flour_sieve = ExampleStation.sieve.id()
pub const spiral_mixer = ExampleStation.spiral.id()
pub const pastry_bench = ExampleStation.pastry_bench.id()
pub const almond_grinder = ExampleStation.grinder.id()
pub const egg_whisk = ExampleStation.whisk.id()
pub const cake_mixer = ExampleStation.cake_mixer.id()
pub const cake_bench = ExampleStation.cake_bench.id()
pub const cake_oven = ExampleStation.cake_oven.id()
pub const cake_rack = ExampleStation.cake_rack.id()
