// Keeps a tab's game through a reload, and through Back and Forward.
//
// A browser may keep a page that you leave, and bring it back just as it was, after a later page
// has played on in its tab. There are two ways to get the later game then:
// - If you stayed on this site, the kept page hears what was saved, and `catch_up` takes that up.
// - If you went by another site, Chromium never tells it. But Chromium drops a kept page that's
//   sent a message, so `drop_kept_page` sends one, and Back loads the tab's game afresh.
import browser
import page
import storage
import ./session { Session }

// Each tab keeps a game of its own, so two tabs never both move for the computer.
live saved = storage.slot<Session?>("game", none, area: :tab, on.outside_change: catch_up())

// This is none if there's no game, or if it can't be read.
pub fn load() -> Session? { @saved.value }

task save {
  restart on session.current

  @saved.set(session.current)
}

fn catch_up() {
  if load() is some(newer) { session.take_up(newer) }
}

// A kept page leaves the name of its channel under this key, for the tab's next page. The name is
// always new, so a page that's given an old copy of the tab's storage can't drop a later page.
const channel_key = "kept page"

task drop_kept_page {
  channel = BroadcastChannel(Storage.get(:tab, channel_key) else return)
  channel.post_message(none)
  channel.close()
}

task listen_while_kept {
  while (await window.next_pagehide()).persisted {
    channel = BroadcastChannel(page.uuid())
    channel.on_message(_ => {})
    _ = Storage.set(:tab, channel_key, channel.name)
    _ = await window.next_pageshow()
    channel.close()
  }
}
