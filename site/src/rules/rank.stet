// What a way of sending an order is chosen by, whether it's one carton or a split.

// The lower is the better, field by field. The cost is in cents, and is the total charge plus the
// center's cost for each parcel after the first.
pub data Rank { cost: Int, parcels: Int, empty: Int }
Rank is Ordered
