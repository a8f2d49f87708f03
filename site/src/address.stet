// The address of each screen. The code numbers districts from 0, and an address does from 1.
pub fn of_map() -> Href { "?" }

pub fn of_district(number: Size) -> Href { "?district={number + 1}" }

// Reads back the text after "?district=". There may be no district with that number.
pub fn district_number(text: Str) -> Size? { Size.of(try (try text.to_int()).checked_sub(1)) }

expect district_number("1") == 0 and district_number("13") == 12
expect ["", "x", "0", "-1", "-9223372036854775808"].all(text => district_number(text) is none)
