import ./fixtures { usual }

expect usual.is_required_share(8, 10) and not usual.is_required_share(7.999999, 10)
expect usual.is_required_share(9_000_000_000_000, 9_000_000_000_000)
expect not usual.is_required_share(0, 0)
expect is_untreated(5, 5) and not is_untreated(4.999999, 5) and not is_untreated(0, 0)
expect usual.are_similar(5, 10) and usual.are_similar(10, 5) and not usual.are_similar(5, 10.000001)
expect is_closer(10, 19, 5) and not is_closer(10, 20, 5) and not is_closer(10, 5, 20)
