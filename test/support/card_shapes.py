"""Every mix of names, amounts and past on a very busy card."""
import itertools

from support.busy_cards import entry, follow, shop, start_bank

COUNT = 26_500

# Each gives the name of the nth purchase.
NAMES = {
    "own": lambda n: f"CITY {shop(n)}",
    "brand": lambda n: f"SHELL OIL {n:05}",
    # The brand's name begins every branch's, so it's a rival for all of them.
    "branches": lambda n: f"SHELL {shop(n)}" if n % 2 else f"SHELL {n:05}",
}
AMOUNTS = {"equal": lambda n: 5000, "spread": lambda n: 50_000 + n}


def try_shape(names, amounts, vanishes):
    def entries(days_ago, status, tip=0):
        name, amount = NAMES[names], AMOUNTS[amounts]
        return [entry(days_ago, amount(n) + tip, name(n), status) for n in range(COUNT)]

    dropped = entries(5, "pending", tip=-1000)
    purchases, finals = entries(3, "pending"), entries(1, "posted", tip=COUNT // 20)
    settled = entries(2, "posted")[: COUNT // 2]
    withdrawn = [entry(2, 900, f"CAFE {shop(n)}", "posted") for n in range(COUNT // 2)]

    lists = [dropped, settled + withdrawn + purchases] + [settled] * vanishes + [settled + finals]
    follow(f"{names}-{amounts}-{vanishes}", lists)


def try_shapes(vanishes):
    start_bank(page_size=5_000)
    for names, amounts in itertools.product(NAMES, AMOUNTS):
        try_shape(names, amounts, vanishes)
