// How a pond shares out its water in one hour.
import ./units { Water }

// What a pond has to go by in one hour.
pub data Orders {
  reserve: Water,
  capacity: Water,
  lowest_level: Water,
  // The most that the working turbines can take between them.
  turbine_limit: Water,
  // Whether to draw the pond down, for a good price or before a shutdown.
  is_selling: Bool,
} where lowest_level <= capacity

pub data Share { riverbed: Water, turbines: Water, spilled: Water, stored: Water }

// What has to be true of any hour at any pond, whatever the price.
pub spec fn is_sound(
  share: Share,
  available: Int,
  reserve: Int,
  capacity: Int,
  limit: Int,
) -> Bool {
  is_all_there = share.riverbed + share.turbines + share.spilled + share.stored == available
  is_riverbed_first = share.riverbed == min(reserve, available)
  is_within_limits = share.turbines <= limit and share.stored <= capacity
  has_no_room = share.turbines == limit and share.stored == capacity
  is_all_there and is_riverbed_first and is_within_limits and (share.spilled == 0 or has_no_room)
}

// If the turbines take any water, the pond ends the hour at its lowest level or above.
pub spec fn heeds_level(share: Share, lowest_level: Int) -> Bool {
  share.turbines == 0 or share.stored >= lowest_level
}

// At a good price no water is kept above the lowest level that the turbines could take. At a poor
// one they take none that could be kept.
pub spec fn heeds_price(
  share: Share,
  is_selling: Bool,
  lowest_level: Int,
  capacity: Int,
  limit: Int,
) -> Bool {
  if is_selling {
    share.stored <= lowest_level or share.turbines == limit
  } else {
    share.turbines == 0 or share.stored == capacity
  }
}

// The riverbed comes first, then the turbines, and then the pond. Only what's left is spilled.
// While the price is low, the turbines take just the water that the pond has no room for. The
// lowest level holds back only the turbines, since the riverbed is owed all that the pond has.
pub fn share_out(available: Water, orders: Orders) -> Share {
  claim is_sound(result, available, orders.reserve, orders.capacity, orders.turbine_limit)

  // No turbine turns, and no water is kept back, while the riverbed goes short.
  claim if result.riverbed < orders.reserve { result.turbines == 0 and result.stored == 0 }
  claim heeds_level(result, orders.lowest_level)
  claim heeds_price(
    result, orders.is_selling, orders.lowest_level, orders.capacity, orders.turbine_limit,
  )

  riverbed = min(orders.reserve, available)
  usable = available - riverbed
  kept_back = if orders.is_selling { orders.lowest_level } else { orders.capacity }
  turbines = min(max(0, usable - kept_back), orders.turbine_limit)
  stored = min(usable - turbines, orders.capacity)
  Share { riverbed, turbines, spilled: usable - turbines - stored, stored }
}
