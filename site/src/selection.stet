// The seat that the owner is following. It stays marked after its card is closed.
import ./source

// It's kept by name, since another tab may change the rows meanwhile.
var name: Text? = none

pub var is_open = false
pub live seat = source.lounge.seats.find_where(it => @name == it.name)

pub fn open(position: Size) {
  @name = source.lounge.seats[position].name
  @is_open = true
}

pub fn close() { @is_open = false }
