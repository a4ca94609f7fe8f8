// Every canyon has a number, which settles its name, its sky and its jackalope. The first nine are
// the trail, and the rest are the open range.
import random
import time
import ./chain { Chain, most_tricks }
import ./hunt { Hunt }
import ./lineup

pub type Number = Int where 1 <= it <= 999_999_999
pub type Sky = dusk | night | dawn | noon

// Only a hunt is told the secret.
pub type Canyon {
  pub readonly key number: Number,
  pub readonly name: Text,
  pub readonly sky: Sky,
  secret: Chain,
}

pub const trail: List<Canyon> = [
  stop(1, "Echo Gulch", :dusk, [:backtrack]),
  stop(2, "Sagebrush Draw", :night, [:hiccup]),
  stop(3, "Dry Fork", :dawn, [:heavy_load]),
  stop(4, "Twin Buttes", :noon, [:waterhole, :horse_trade]),
  stop(5, "Rattler Wash", :dusk, [:straggler, :stepping_stone]),
  stop(6, "Lonesome Mesa", :night, [:howl, :gallop]),
  stop(7, "Three Pines Gap", :dawn, [:tight_lip, :uphill, :do_si_do]),
  stop(8, "Buzzard Narrows", :noon, [:hiccup, :backtrack, :waterhole]),
  stop(9, "Old Antler Gorge", :dusk, [:stepping_stone, :horse_trade, :heavy_load]),
]

const first_names: List<Text> = [
  "Tin Cup", "Juniper", "Lost Mule", "Copper", "Whistling", "Fiddler’s", "Tumbleweed", "Red Hat",
  "Prickly", "Banjo", "Thunder", "Sourdough",
]

const last_names: List<Text> = ["Canyon", "Gulch", "Arroyo", "Hollow", "Ravine", "Pass", "Coulee"]

fn stop(number: Number, name: Text, sky: Sky, secret: Chain) -> Canyon {
  Canyon { number, name, sky, secret }
}

pub fn Canyon.new_hunt(self) -> Hunt { Hunt(@secret) }

pub fn numbered(number: Number) -> Canyon {
  if number <= trail.size { return trail[number - 1] }
  var rng = random.new(number)
  name = "{pick(first_names, edit rng)} {pick(last_names, edit rng)}"
  sky = pick(Sky.all, edit rng)
  secret = pick(lineup.with_trick_count(number % most_tricks + 1), edit rng)
  Canyon { number, name, sky, secret }
}

fn pick<T: Copy>(items: [T], edit rng: random.Rng) -> T { items[rng.below(items.size)] }

// A canyon on the open range whose jackalope knows this many tricks.
pub fn wild_number(trick_count: Int, luck: u16) -> Number {
  require 1 <= trick_count <= most_tricks

  (Int(luck) + trail.size) * most_tricks + trick_count - 1
}

pub fn daily_number(date: time.Date) -> Number {
  Int(date.year) * 10_000 + Int(date.month) * 100 + date.day
}
