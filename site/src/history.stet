// Chromium keeps a page that you leave, for Back. If you then open the game from another site, the
// kept page never sees what the new one saves. But Chromium drops a kept page that's sent a
// message, and Back then loads the tab's game afresh.
import browser
import ./session

// A kept page leaves the name of its channel under this key, for the tab's next page.
const channel_key = "kept page"

task drop_kept_page {
  if Storage.get(:tab, channel_key) is some(name) { BroadcastChannel(name).post_message(none) }
}

task listen_while_kept {
  while (await window.next_pagehide()).persisted {
    channel = BroadcastChannel(session.id)
    channel.on_message(_ => {})
    _ = Storage.set(:tab, channel_key, channel.name)
    _ = await window.next_pageshow()
    channel.close()
  }
}
