// Lets a claim say what a private row holds. No running code can call this.
import server/private_rows { Private, read_as }

pub spec fn inside<T>(stored: Private<T>) -> T { stored.read(read_as(stored.owner)) else never }
