import test_tabs
import server/scenarios { Checkpoint, checkpoint, last_as_reply, wait }
import ./deals { offered_sale }
import ./history
import ./main { play }

with scenarios

fn mail_count(name: Str, since: Checkpoint) -> Int {
  wait(20s)
  since.outgoing_calls("MAIL {name}@example.com").size
}

test "a buyer is mailed a link when their offer is accepted" {
  play(() => {
    (sale, since) = (offered_sale(), checkpoint())
    sale.ann.send(Server.deals.accept(sale.id, sale.seen()))
    expect mail_count("bo", since) == 1
    lines =
      last_as_reply(since.outgoing_calls("MAIL bo@example.com")).body.lines().map(it => Text(it))
    expect lines[..3]
      == ["Your offer was accepted: Blue bicycle", "", "https://app.example/deals/{sale.id}"]
  })
}

test "a burst of messages brings one mail, and a later message another" {
  play(() => {
    (sale, since) = (offered_sale(), checkpoint())
    for _ in 0..3 { sale.ann.send(Server.history.say(sale.id, "Hello?")) }
    expect mail_count("bo", since) == 1
    wait(15m)
    sale.ann.send(Server.history.say(sale.id, "Still there?"))
    expect mail_count("bo", since) == 2
  })
}

test "someone who turns mail off gets none" with test_tabs {
  play(() => {
    (sale, since) = (offered_sale(), checkpoint())
    sale.bo.open_tab("/account").click("Email me about my deals")
    sale.ann.send(Server.deals.accept(sale.id, sale.seen()))
    expect mail_count("bo", since) == 0
  })
}
