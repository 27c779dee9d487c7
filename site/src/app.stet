import router
import site
import widgets/dialog
import ./setting/seas { Sea }
import ./setting/setter { ChartNumber }
import ./state/keys
import ./state/logbook
import ./state/moves
import ./state/play
import ./state/rescue
import ./state/session
import ./views/board { Board }
import ./views/help { Help }
import ./views/panel { Panel }
import ./views/voyage { Seas, address }

const config = site.Config { base: "./" }

// A session keeps its puzzle. Only opening a chart starts another, and only the address does that.
claim never uses session.Session.new except [play.open, play.current]
claim never uses play.open except [follow_address]

// Besides the player's own, the only work that comes onto the open chart is the logbook's.
claim never uses play.take_up except [logbook.hear_of_change]

// Only a move makes work to save, since it's made on the newest. It's saved by a move, or as the
// rescue ends.
claim never uses play.change except [moves.make_move]
claim never uses logbook.note_work except [moves.make_move]
claim never uses logbook.save_work except [moves.make_move, logbook.save_after_rescue]

// No work is saved until what a crash took is back.
claim before logbook.save_work() { rescue.is_over returned true }
claim never uses Storage.set except [logbook.save_work, logbook.save_visits]

// No handler starts a chart over until the player has said so.
claim before moves.start_over() { dialog.confirm returned true }
claim never uses session.Session.start_over except [moves.start_over]

// The address names the chart. Whatever it leaves out or gets wrong is filled in from last time.
task follow_address {
  restart on router.url

  sea = Sea.from_name(router.query("sea") else "") else logbook.visits.last_sea()
  asked_for = (router.query("chart") else "").to_int() else 0
  number = ChartNumber.of(asked_for) else logbook.visits.last_number(sea)
  moves.stop_asking()
  play.open(sea, number, logbook.work_on(sea, number))
  logbook.note_visit(sea, number)
  router.replace(address(sea, number))
}

view Page() {
  <div class="page dark" on.keydown={keys.press(event)}>
    <header class="masthead"><h1>"Winds Across the Pacific"</h1><Seas/><Help/></header>
    <main><Board/><Panel/></main>
    <dialog.ConfirmDialog/>
  </div>
}
