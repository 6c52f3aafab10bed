// The lemmas behind the claims in ranges.stet.
part of ranges

proof fn start_is_aligned(start: Addr, length: Int) {
  claim addr.is_network_start(start, length)
    == (0 <= length <= family_of(start).bits
      and number_of(start).bit_and(u128.max_value.shr(128 - (family_of(start).bits - length)))
        == u128.zero)
}

proof fn network_is_a_prefix(net: addr.Net) {
  require addr.is_network_start(net.first, net.prefix_length)
  claim family_of(net.last()) == family_of(net.first)
  claim number_of(net.last()) == number_of(net.first)
    .bit_or(u128.max_value.shr(128 - (family_of(net.first).bits - net.prefix_length)))
}

proof fn address_reads_back(address: Addr) {
  claim addr.parse_spec(addr.text_of(address)) == address
  claim not addr.text_of(address).has('/') and not addr.text_of(address).has('-')

  addr.text_round_trip(address)
}

proof fn cidr_reads_back(address: Addr, length: Int) {
  require 0 <= length <= 128
  claim addr.parsed_cidr(addr.text_of(address) + "/" + signed_decimal(length))
    == some((address, length))
  claim not signed_decimal(length).has('-')

  address_reads_back(address)
}
