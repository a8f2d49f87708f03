// Each of a district's lamps has its own color, so that its beam can be told from the others.
pub table LampColor | hex: Literal {
  gold              | "#ffc440"
  rose              | "#ff7088"
  violet            | "#b084ff"
  orange            | "#ff8a3c"
  lime              | "#ceec64"
  blue              | "#68a8ff"
  pink              | "#ff80e2"
}

pub fn of_lamp(lamp: Size) -> LampColor { LampColor.all[lamp % LampColor.all.size] }

pub fn LampColor.faded(self, opacity: F64) -> Text {
  "{@hex}{(opacity * 255.0).to_int_clamped(0, 255).hex(2)}"
}
