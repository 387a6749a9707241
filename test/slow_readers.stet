// More large replies than fit in memory go to shoppers who read slowly.
import tasks
import ./gate

const reply_size = 1_000_000

fn run_sale(inside: Size, memory: Setting) {
  flags = "--opens {Clock.now()} --min-limit {inside} --max-limit {inside} --data sale{inside}"
  gate.with_workers(gate.start(flags, memory: memory), 8, gate.sized_reply, () => {
    var shoppers = tasks.map_index(inside - 1, i => gate.enter("shopper{i}"))
    var buyer = gate.enter("buyer")
    tasks.each(edit shoppers, (_, shopper) => {
      shopper.send("ASK {reply_size}")
      answer = shopper.read_line_slowly()
      if not gate.is_reply(answer, reply_size) and answer != "FAILED unsent" {
        panic("a reply was lost")
      }
    })

    buyer.send("ASK 1 buy")
    buyer.expect_line("REPLY x")
  })
}

fn main() {
  run_sale(300, "256M")
  run_sale(1200, "1G")
}
