import ./helpers { amounts, day, opening_day, small_building }

test "a notice has the entries that changed the balance, and no others" {
  var network = small_building(), notice = Notice.new("c")
  _ = network.join(opening_day, "d", "east")
  notice.follow(network, "d joins")
  network.receive(day("2021-04-02"), amounts([("d", 10_000)]))
  notice.follow(network, "d pays")
  network.pay_out(day("2021-04-03"), amounts([("c", 1000)]))
  notice.follow(network, "c is paid")

  expect notice.balance == 2000
    and notice.lines == [
      NoticeLine { date: opening_day, entry: "d joins", amount: 3000, balance: 3000 },
      NoticeLine { date: day("2021-04-03"), entry: "c is paid", amount: -1000, balance: 2000 },
    ]
}
