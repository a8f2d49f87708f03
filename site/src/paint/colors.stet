// Each of a district's lamps has its own color, so that its beam can be told from the others.
pub table LampColor | rgb: Literal {
  gold              | "255 196 64"
  rose              | "255 112 136"
  violet            | "176 132 255"
  orange            | "255 138 60"
  lime              | "206 236 100"
  blue              | "104 168 255"
  pink              | "255 128 226"
}

pub fn of_lamp(lamp: Size) -> LampColor { LampColor.all[lamp % LampColor.all.size] }

pub fn LampColor.faded(self, opacity: F64) -> Text { "rgb({@rgb} / {opacity})" }
