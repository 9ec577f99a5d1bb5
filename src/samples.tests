// What the tests of several modules share.
import ./shop { Shop }

pub const shop_file: [u8] = embed "../examples/shop.txt"

pub fn sample_shop() -> Shop {
  shop.parse(shop_file.utf8_lossy()) catch e { panic("the example is valid: {e.message}") }
}
