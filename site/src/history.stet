// Chromium keeps a page that you leave, for Back. If you then open the game from another site, the
// kept page never sees what the new one saves. But Chromium drops a kept page that's sent a
// message, and Back then loads the tab's game afresh.
import browser
import page

// A kept page leaves the name of its channel under this key, for the tab's next page. The name is
// always new, so a page that's given an old copy of the tab's storage can't drop a later page.
const channel_key = "kept page"

task drop_kept_page {
  channel = BroadcastChannel(Storage.get(:tab, channel_key) else return)
  channel.post_message(none)
  channel.close()
}

task listen_while_kept {
  while (await window.next_pagehide()).persisted {
    channel = BroadcastChannel(page.uuid())
    channel.on_message(_ => {})
    _ = Storage.set(:tab, channel_key, channel.name)
    _ = await window.next_pageshow()
    channel.close()
  }
}
