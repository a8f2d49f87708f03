// Each of a district's lamps has its own color, so that its beam can be told from the others.
pub table LampColor | rgb: Literal {
  amber             | "255 194 92"
  blue              | "122 200 255"
  green             | "150 235 170"
  violet            | "200 164 255"
  orange            | "255 150 96"
  white             | "240 236 214"
  teal              | "96 226 220"
}

pub fn of_lamp(lamp: Size) -> LampColor { LampColor.all[lamp % LampColor.all.size] }

pub fn LampColor.faded(self, opacity: F64) -> Text { "rgb({@rgb} / {opacity})" }
