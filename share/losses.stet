// What a firm owns once it has written some off. The page shows this, and the server saves it.
pub fn stock_after_loss(owned: Int, lost: Int) -> Int { max(0, owned - lost) }
