test "a connection's questions move as it stops being light and becomes so again" {
  (sent_together, stays_if_running) = each((10, false), (11, true))
  var standing = Standing.new()
  expect standing.update(is_light: true, sent_together: 10) == [] and standing.queue() == :light
  expect standing.update(is_light: false, sent_together: sent_together) == [:to_head]
  expect standing.update(is_light: false, sent_together: 1) == [] and standing.queue() == :batch
  expect standing.update(is_light: true, sent_together: 0) == [:to_tail(stays_if_running)]

  // What it sent before it was last light is forgotten.
  expect standing.update(is_light: false, sent_together: 1) == [:to_head]
  expect standing.update(is_light: true, sent_together: 0) == [:to_tail(false)]
}

test "a close moves a batch once" {
  var standing = Standing.new()
  _ = standing.update(is_light: false, sent_together: 11)
  expect standing.note_close() == :to_closed and standing.queue() == :closed
  expect standing.note_close() is none
}

test "a close makes no difference to a light connection, until it stops being light" {
  var standing = Standing.new()
  expect standing.note_close() is none and standing.queue() == :light
  expect standing.update(is_light: false, sent_together: 11) == [:to_head, :to_closed]
  expect standing.queue() == :closed
}
