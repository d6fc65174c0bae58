// The example files, for the tests of every module.
import ./body { Body }

pub const member_json: Str = embed "../examples/member.json"

pub fn member() -> Body {
  body.read(member_json) catch _ { panic("the example is valid") }
}
