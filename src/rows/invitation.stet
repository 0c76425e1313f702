// What's left of an invitation that ended with its keeper's role. Its account has been removed.
import /src/roles { Role }

pub data EndedInvitation { name: Text, email: Text, role: Role }
