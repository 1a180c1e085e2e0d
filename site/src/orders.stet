// What the customers ask for. The first job is under the hood, the second is at the wheels, and the
// third is anything else. Each order has a phrase that's at least three letters shorter than its
// three jobs typed out, so there's always something to find.
import ./jobs { Order }

pub const first_order: Order = ["oil", "air", "water"]

// These take 8 or 9 letters.
pub const quick: List<Order> = [
  ["belt", "axle", "wax"], ["belt", "wheel", "wash"],
  ["fan", "air", "mirror"], ["fan", "air", "wipers"],
  ["fan", "chains", "gas"], ["filter", "air", "water"],
  ["filter", "axle", "wax"], ["fuse", "air", "rinse"],
  ["fuse", "bolts", "fuel"], ["fuse", "spare", "fuel"],
  ["gasket", "jack", "gas"], ["horn", "air", "paint"],
  ["hose", "grease", "gas"], ["hose", "spare", "gas"],
  ["hose", "spare", "soap"], ["hose", "wheel", "fuel"],
  ["oil", "align", "soda"], ["oil", "axle", "water"],
  ["oil", "bolts", "dents"], ["oil", "bolts", "seats"],
  ["oil", "spare", "soda"], ["oil", "wheel", "diesel"],
  ["piston", "air", "map"], ["plugs", "air", "gas"],
  ["plugs", "jack", "gas"], ["plugs", "rims", "map"],
  ["tune", "air", "paint"], ["tune", "rims", "rinse"],
  ["valve", "axle", "wax"], ["wires", "brakes", "gas"],
  ["wires", "tires", "wash"], ["wires", "tread", "gas"],
]

// These take 10 letters.
pub const regular: List<Order> = [
  ["battery", "air", "water"], ["belt", "spare", "seats"],
  ["choke", "air", "water"], ["clutch", "patch", "paint"],
  ["fan", "patch", "paint"], ["fan", "spare", "paint"],
  ["filter", "air", "soap"], ["fuse", "axle", "water"],
  ["fuse", "tread", "fuel"], ["gasket", "grease", "gas"],
  ["horn", "chains", "gas"], ["horn", "spare", "shine"],
  ["hose", "axle", "water"], ["hose", "patch", "paint"],
  ["hose", "rims", "shine"], ["hose", "rotate", "rinse"],
  ["hose", "shocks", "soda"], ["hose", "spare", "wash"],
  ["hose", "tread", "soda"], ["oil", "bolts", "paint"],
  ["oil", "bolts", "water"], ["oil", "hubcap", "soap"],
  ["oil", "shocks", "soda"], ["oil", "tires", "rinse"],
  ["plugs", "tread", "gas"], ["starter", "spare", "soda"],
  ["tune", "air", "wipers"], ["tune", "spare", "seats"],
  ["tune", "struts", "shine"], ["wires", "brakes", "wipers"],
  ["wires", "tires", "lights"], ["wires", "wheel", "wipers"],
]

// These take from 11 to 13 letters.
pub const tricky: List<Order> = [
  ["battery", "brakes", "water"], ["battery", "tires", "lights"],
  ["belt", "brakes", "lights"], ["belt", "chains", "paint"],
  ["clutch", "chains", "gas"], ["coolant", "air", "paint"],
  ["coolant", "rotate", "water"], ["coolant", "spare", "paint"],
  ["coolant", "struts", "seats"], ["engine", "shocks", "shine"],
  ["engine", "springs", "shine"], ["gasket", "brakes", "rinse"],
  ["gasket", "jack", "glass"], ["gasket", "rims", "rinse"],
  ["horn", "chains", "paint"], ["horn", "shocks", "seats"],
  ["hose", "rotate", "seats"], ["hose", "shocks", "water"],
  ["hose", "spare", "wipers"], ["piston", "springs", "rinse"],
  ["piston", "springs", "shine"], ["plugs", "springs", "wipers"],
  ["starter", "bolts", "water"], ["starter", "spare", "map"],
  ["starter", "spare", "shine"], ["starter", "tires", "water"],
  ["starter", "tires", "wipers"], ["timing", "springs", "water"],
  ["wires", "grease", "rinse"], ["wires", "tires", "diesel"],
  ["wires", "tread", "dents"], ["wires", "wheel", "water"],
]
