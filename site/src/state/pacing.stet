// Long work is done a little at a time, so that the page can be used meanwhile.
import browser

// Lets the browser draw, and handle what has happened. A hidden page's timers are slowed to one a
// second or less, but its messages aren't, so there this waits for a message from itself.
pub fn give_way() {
  if Window.is_visible() {
    await sleep(1ms)
    return
  }

  channel = MessageChannel()
  channel.port2.start()
  channel.port1.post_message(none)
  _ = await channel.port2.next_message()
  channel.port1.close()
}
