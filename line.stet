// The requests that are waiting for space. Any of them can leave without moving all the rest.

import sorted { SortedMap }

pub data Request { number: Int, owner: Int, size: Size }

// Numbers rise as requests are made, so their order is the line's.
pub type Line { requests: SortedMap<Int, Request> }
  claim @requests.is_valid()
  claim every entry in @requests.entries() { entry.key == entry.value.number }

// The requests, from the front of the line to the back.
pub spec fn Line.items(self) -> [Request] { @requests.entries().map(entry => entry.value) }

pub fn Line.new() -> Line {
  claim result.items().size == 0

  Line { requests: SortedMap.new() }
}

pub fn Line.size(self) -> Size {
  claim result == @items().size

  @requests.size
}

pub fn Line.is_empty(self) -> Bool {
  claim result == (@items().size == 0)

  @size() == 0
}

pub fn Line.first(self) -> Request? {
  claim result == @items().first()

  @requests.first()?.value
}

pub fn Line.push_back(edit self, request: Request) {
  proved require every other in @items() { other.number < request.number }
  claim @items() == old @items() + [request]

  _ = @requests.put(request.number, request)
}

pub fn Line.pop_front(edit self) {
  proved require @items().size > 0
  claim @items() == (old @items())[1..]

  _ = @requests.pop_first()
}

// Returns false if there's no such request.
pub fn Line.remove(edit self, number: Int) -> Bool {
  spec before = old @items()
  claim match before.find_where(request => request.number == number) {
    some(index) => result and @items() == before.without(index)
    none => not result and @items() == before
  }

  @requests.remove(number) is not none
}

pub fn Line.take_all(edit self) -> List<Request> {
  claim result == old @items() and @items().size == 0

  requests = @requests.values()
  @requests.clear()
  requests
}
