// The page's address, which names a sheet, as in /?sheet=42&roll=jumbo. A Regular sheet's address
// leaves its roll out.
import router
import ./roll { Roll, SheetNumber }

// The two parts, just as they were written. Anyone can type a link, so either may be nonsense.
pub type Address { sheet_text: Text?, roll_text: Text? }

pub fn current() -> Address {
  Address { sheet_text: router.query("sheet"), roll_text: router.query("roll") }
}

// This adds nothing to the tab's history.
pub fn show(roll: Roll, number: SheetNumber) {
  if roll == :regular {
    router.replace("?sheet={number}")
  } else {
    router.replace("?sheet={number}&roll={roll.name}")
  }
}

pub fn Address.is_bare(self) -> Bool { @sheet_text is none and @roll_text is none }

// An unknown roll means Regular too.
pub fn Address.roll(self) -> Roll {
  name = @roll_text else return :regular
  Roll.from_name(name) else :regular
}

pub fn Address.number(self) -> SheetNumber? { SheetNumber.of(try @sheet_text?.to_int()) }
