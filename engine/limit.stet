// Decides which of one step's births there's room for.

// Millions of landings, each with billions of pieces, ask for more births than a Size can count.
pub type BirthCount = Int where it >= 0

pub data Request { priority: Int, count: BirthCount }

// Returns how many births each request is granted. The requests come highest priority first.
pub fn share_room(requests: [Request], room: Size) -> List<Size> {
  require every at in 1..requests.size { requests[at - 1].priority >= requests[at].priority }

  claim result.size == requests.size
  claim every at, request in requests { result[at] <= request.count }

  // The room is never exceeded, and no birth is skipped while any is left.
  claim result.sum() == min(room, requests.sum(request => request.count))
  claim if requests.sum(request => request.count) <= room {
    every at, request in requests { result[at] == request.count }
  }

  // No birth is skipped for the sake of one with a lower priority.
  claim every at, request in requests {
    every other_at, other in requests {
      if result[at] < request.count and other.priority < request.priority { result[other_at] == 0 }
    }
  }

  var granted = List<Size>(), left = room
  for request in requests {
    share = min(request.count, left)
    granted.push(share)
    left -= share
  }

  granted
}
