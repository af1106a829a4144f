// Reads the addresses that lookup, explain and compare are given, as arguments or in a list.
part of main

// Handles the addresses on the command line, or else those on standard input.
fn each_given<E>(addresses: [Text], handle: fn(Address) -> Status fails E) -> Status {
  if addresses.is_empty() { return each_listed(io.stdin(), handle) }
  var worst = Status.fine
  for written in addresses {
    trimmed = typed_input.trim_bytes(system.raw_name_bytes(written))
    status = handle_written(trimmed, "'{written}'", handle)
    worst = worst.or_worse(status)
  }

  worst
}

// Handles the address on each line, and carries on past a line that has something else.
fn each_listed<E>(take list: io.Reader, handle: fn(Address) -> Status fails E) -> Status {
  var worst = Status.fine, line_number = 0
  list.each_line(line => {
    line_number += 1
    written = typed_input.trim_bytes(line)
    if written.is_empty() { return }
    worst = worst.or_worse(handle_written(written, "line {line_number}", handle))
  })

  worst
}

// Handles one address, or else says what's wrong with the argument or the line that `place` names.
fn handle_written<E>(written: [u8], place: Str, handle: fn(Address) -> Status fails E) -> Status {
  start = address.parse_local(written) else return refuse(place, "isn't a path that starts with /")
  if typed_input.has_control_char(written) {
    return refuse(place, typed_input.control_char_complaint)
  }

  handle(start)
}

fn refuse(place: Str, complaint: Str) -> Status {
  complain("{place} {complaint}")
  :trouble
}
