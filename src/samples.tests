// The example files, for the tests of every module.
import ./bands { Stock }
import ./body { Body }

pub const member_json: Str = embed "../examples/member.json"
pub const bands_json: Str = embed "../examples/bands.json"

pub fn member() -> Body {
  body.read(member_json) catch _ { panic("the example is valid") }
}

pub fn stock() -> Stock {
  bands.read(bands_json) catch _ { panic("the example is valid") }
}
