// Wedges of Light. The address chooses between the city's map and one district, as in ?district=3.
import ./address
import ./city/lots { Lot }
import ./saved
import ./views/city { City }
import ./views/workshop { Workshop }

// An address that names no district, or one that the power hasn't reached, gets the map.
fn lot_at(text: Str) -> Lot? {
  number = try address.district_number(text)
  saved.all_lots.first_where(lot => lot.number == number and lot.supply != :cut_off)
}

view Page(district: Text = "") at "/" {
  // A number isn't enough for the key, since another tab may have surveyed its suburb afresh.
  match lot_at(district) {
    some(lot) => <Workshop
      key={(lot.number, copy lot.district.plan)}
      number={lot.number}
      district={lot.district}
      next={lots.easiest_waiting(saved.all_lots)}
    />
    none => <City all={saved.all_lots}/>
  }
}
