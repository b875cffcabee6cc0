import ./fixtures { limits_json, with_blocks_json }

fn edited(from: Str, to: Str) -> Limits { Limits.read(limits_json.replace(from, to)) }

test "a lockup rule gives nothing that it doesn't name" {
  expect edited(`{ "pass_above": 50 }`, `{}`).lockup
    == LockupRule { credit: 0, pass_above: 100, on_light_axles: false }
}

test "a limit that's misspelled, missing, impossible or out of order is refused" {
  (from, to) = each(
    ("pass_above", "passes_above"),
    (`"grip": 70,`, ""),
    (`"grip": 70`, `"grip": 100.1`),
    (`"grip": 70`, `"grip": -1`),
    (`"grip": 70`, `"grip": 70.05`),
    (`"advise_below": 55`, `"advise_below": 49.9`),
    (`"advise_above": 3`, `"advise_above": 4.1`),
  )

  expect edited(from, to) fails json.Error { .. }
}

test "a block can have any weight, and weighs a kilogram if it's left out" {
  block_kg = each(1, 500, 4_294_967_295)
  expect Limits.read(with_blocks_json("{block_kg}")).block_kg == block_kg
  expect Limits.read(limits_json).block_kg == 1
}
