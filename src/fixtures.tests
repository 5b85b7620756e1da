// What the tests of several modules share.
import ./config { Config }

pub const config_json = """
  \{
    "themes": \{
      "light": \{},
      "dark": \{"parents": ["light"]},
      "contrast": \{"parents": ["dark"], "optional": true}
    },
    "names": ["edit-copy", "brush"],
    "sizes": [16, 32],
    "scales": [1],
    "folders": [\{"path": "16", "size": 16}, \{"path": "32", "size": 32}],
    "extensions": ["png"],
    "order": ["size", "name", "theme"]
  }
  """

pub fn three_themes() -> Config { config.parse(config_json) }
