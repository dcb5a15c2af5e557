import codec
import test_tabs { css }
import server/scenarios { anonymous, wait }
import ./account { joined, signed_in }
import ./club { started }
import ./main { play }
import ./runs

// A PNG of one pixel.
pub fn logo() -> calls.Upload<5_000_000> {
  encoded = "iVBORw0KGgoAAAANSUhEUgAAAAEAAAABCAYAAAAfFcSJAAAADUlEQVR42mP8z8DwHwAFBQIAX8jx0gAAAABJRU5ErkJggg=="
  bytes = codec.from_base64(encoded) else panic("that's base64")
  calls.Upload { client_file_name: "logo.png", client_content_type: "image/png", bytes }
}

test "the organizer puts a picture on the shirt, and takes it off" with scenarios, test_tabs {
  play(() => {
    (olga, id) = started()
    tab = olga.open_tab("/shirts/{id}")
    tab.add_file("page.png", "image/png", "<html>")
    tab.type(css("input[type=file]"), "page.png")
    wait(1s)
    expect tab.has_text(css("main"), "Choose a PNG") and tab.count(css(".shirt img")) == 0

    tab.add_file("logo.png", "image/png", logo().bytes)
    tab.type(css("input[type=file]"), "logo.png")
    wait(1s)
    expect tab.attribute(css(".shirt img"), "src") is some(address)
      and address.contains("/artwork/{id}")
    tab.click("Remove it")
    expect tab.count(css(".shirt img")) == 0
  })
}

test "members see the artwork but can't change it, and visitors can't see it" with scenarios {
  play(() => {
    (olga, id) = started()
    olga.send(Server.artwork.upload(id, logo()))
    version = olga.send(Server.runs.one(id)).artwork_version
    expect anonymous().get("/artwork/{id}").status() == 401
    for other in [joined("ann"), signed_in("admin")] {
      expect other.get("/artwork/{id}?version=1").status() == 200
      expect other.send(Server.artwork.upload(id, logo())) fails e and e.kind is :forbidden
      expect other.send(Server.artwork.remove(id, Seen.of(version))) fails e
        and e.kind is :forbidden
    }
  })
}
