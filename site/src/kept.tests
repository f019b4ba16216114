import ./trials { Trial }

fn read_back(text: Str) -> Scene? { json.try_decode<Kept>(text)?.scene() }

test "a scene that's kept comes back exactly, to the last bit of each place" (
  trial: Trial,
  has_worm: Bool,
) {
  scene = Scene { ..trial.scene(), worm: if has_worm { trial.put() } else { none } }
  expect read_back(json.encode(Kept.of(scene))) == scene
}

test "the text that browsers already hold can be read" {
  text = `{"supports":[{"twig":[{"x":1,"y":2},{"x":9.5,"y":-3}]},{"corner":[{"x":0,"y":20},{"x":50,"y":-25}]}],"worm":{"x":6,"y":0}}`
  expect read_back(text) == Scene {
    supports: [:twig([vec2(1, 2), vec2(9.5, -3)]), :corner(vec2(0, 20), vec2(50, -25))],
    worm: vec2(6, 0),
  }
}

test "nonsense isn't taken for a scene, or for an empty table" {
  for text in ["", "nonsense", "null", "[]", `{}`, `{"supports":null}`, `{"supports":[7]}`] {
    expect read_back(text) is none
  }

  expect read_back(`{"supports":[],"worm":{"x":1e30,"y":0}}`) is none
  expect read_back(`{"supports":[]}`) == Scene {}
}
