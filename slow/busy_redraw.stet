// Redraws a whole city while boreholes are added and a contractor searches. The district and every
// grant are circles of 1,000 corners.
import tasks
import web
import ../test/client
import ./city { circle }

fn main() {
  server = client.start()
  steward = web.Client { ..client.log_in("head"), timeout: 6m }
  grants: List<client.Outline> = [circle(1_000_000)]
  count = city.build(steward, circle(1_000_000), List.filled(city.contractor_count, grants)).size

  contractor = web.Client { ..client.log_in("firm0"), timeout: 6m }
  _ = tasks.all(
    () => Console.print("The redraw took {city.redraw(steward, circle(1_000_005))}."),
    () => {
      _ = tasks.sleep(2s)
      client.add_batch(steward, city.numbered_from(count, [client.Point { x: 1, y: 1 }]))
    },
    () => for _ in 0..15 {
      _ = city.search(contractor)
      _ = tasks.sleep(2s)
    },
  )

  _ = steward.request("/boreholes/{city.id_of(count)}", web.Request {})
  city.redraw_amid_work(steward, circle(1_000_010), count + 1)
  client.stop(server)
}
