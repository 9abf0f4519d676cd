// Rules 1 and 3 are one rule about assets, which servers pass on, but never copy or lose. This part
// says what each step does with a server's assets, and src/cluster.stet puts the steps together.
part of server

pub type Asset =
  | folder(EntryId)  // the responsibility for a folder, and so for the files in it
  | name(EntryId)    // an entry's name

pub spec fn Asset.entry(self) -> EntryId {
  match self {
    :folder(id) | :name(id) => id
  }
}

// Where a store may have an asset: a name in a folder, or with none, the folder itself.
pub data Slot { folder: EntryId, name: Name? }

pub spec fn Slot.asset_in(self, folders: Map<EntryId, Folder>) -> Asset? {
  folder = folders.get(@folder) else return none
  name = @name else return :folder(@folder)
  if folder.links.get(name) is some(link) { :name(link.id) } else { none }
}

spec fn Slot.asset_held(self, hold: Hold) -> Asset? {
  if hold.purpose is :arrival(link) and @folder == hold.folder and @name == hold.name {
    :name(link.id)
  } else {
    none
  }
}

pub spec fn Proposal.peer(self) -> ServerId {
  match self {
    :hold(peer, _, _) => peer
    :shipment(shipment) => shipment.receiver
  }
}

// What a commit puts in this slot of the peer's store.
pub spec fn Proposal.asset(self, slot: Slot) -> Asset? {
  match self {
    :hold(_, hold, _) => slot.asset_held(hold)
    :shipment(shipment) => if shipment.ids.has(slot.folder) {
      slot.asset_in(shipment.store.folders)
    } else {
      none
    }
  }
}

// Pairs the slot that an asset leaves with the one that it goes to, either way round.
pub spec fn Proposal.counterpart(self, slot: Slot) -> Slot {
  :hold(_, hold, source) = self else return slot
  target = Slot { folder: hold.folder, name: hold.name }
  if slot == source { target } else if slot == target { source } else { slot }
}

spec fn Rename.source(self) -> Slot { Slot { folder: @request.folder, name: @name } }

pub spec fn Server.kept(self, slot: Slot) -> Asset? { slot.asset_in(@disk.store.folders) }

// What the server will put in the slot if it hears that the ticket is committed.
pub spec fn Server.promised(self, ticket: Ticket, slot: Slot) -> Asset? {
  if @disk.hold(ticket) is some(hold) { return slot.asset_held(hold) }
  if @disk.staged(ticket) is some(parcel) { slot.asset_in(parcel.folders) } else { none }
}

// The server has committed an export, or a rename's arrival, under this ticket.
pub spec fn Server.has_given(self, ticket: Ticket) -> Bool {
  @verdict(ticket) == :commit and @proposal(ticket) is not none and not @is_for_passage(ticket)
}

spec fn Server.is_for_passage(self, ticket: Ticket) -> Bool {
  @proposal(ticket) is some(:hold(_, hold, _)) and hold.purpose is :passage
}

pub spec fn Server.gives_nothing(self, was: Server) -> Bool {
  every ticket: Ticket { @has_given(ticket) == was.has_given(ticket) }
}

// The first kind of step: no asset leaves, and any new one is for a new entry, and is in one slot.
pub spec fn Server.only_creates(self, was: Server) -> Bool {
  every slot: Slot {
    @kept(slot) == was.kept(slot)
      or (was.kept(slot) is none
        and @kept(slot) is some(asset)
        and @has_created(asset.entry(), was)
        and every other: Slot {
          other == slot or @kept(other) == was.kept(other) or @kept(other) != asset
        })
  }
}

pub spec fn Server.has_created(self, id: EntryId, was: Server) -> Bool {
  id.birthplace == @id and was.disk.next_serial <= id.serial < @disk.next_serial
}

// The second kind: the server commits one ticket, and gives up just the assets that it proposed.
pub spec fn Server.gives(self, ticket: Ticket, was: Server) -> Bool {
  was.verdict(ticket) is none
    and (every other: Ticket {
      @has_given(other) == (other == ticket or was.has_given(other))
    })
    and was.proposal(ticket) is some(proposal)
    and every slot: Slot {
      if proposal.asset(proposal.counterpart(slot)) is some(asset) {
        was.kept(slot) == asset and @kept(slot) is none
      } else {
        @kept(slot) == was.kept(slot)
      }
    }
}

// The third kind: the server takes just the assets that it promised to, into empty slots.
pub spec fn Server.takes(self, ticket: Ticket, was: Server) -> Bool {
  every slot: Slot {
    if was.promised(ticket, slot) is some(asset) {
      was.kept(slot) is none and @kept(slot) == asset
    } else {
      @kept(slot) == was.kept(slot)
    }
  }
}

// All that a step with this input may do to the assets, and to what has been heard and settled.
pub spec fn Server.follows(self, was: Server, input: Input) -> Bool {
  is_local = @only_creates(was) and @gives_nothing(was)
  :message(_, ticket, message) = input
    else return is_local
      and identical(@heard, was.heard)
      and identical(@disk.promises.settled, was.disk.promises.settled)

  identical(@heard, was.heard + [Letter { ticket, message }])
    and (every other: Ticket {
      @has_settled(other)
        == (was.has_settled(other) or (other == ticket and message is :verdict(_)))
    })
    and match message {
      :verdict(:commit) => @takes(ticket, was) and @gives_nothing(was)
      :hold_answer(:reserved) | :staged => @gives(ticket, was) or is_local
      else => is_local
    }
}
