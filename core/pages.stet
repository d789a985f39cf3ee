// The pages that are in use, and which processes hold each.

import ./chains { Chains }
import ./groups { vacant }
import ./stack { Stack }

// Refers to a page. Once that's freed, the handle never refers to another, though its index is
// used again.
pub type Page { pub readonly index: u32, serial: Int }

Page is Equal

// A disposable page, such as a clean copy of a file, may be taken back at any time. An essential
// one is kept for as long as a living process holds it.
pub type Kind = essential | disposable

type Slot { serial: Int = vacant, group: u32 = 0, kind: Kind = :essential, taker: u32 = 0 }

pub type Pages { slots: List<Slot>, vacant_slots: Stack, by_process: Chains, last_serial: Int = 0 }

pub fn Pages.new(pages: Size, processes: Size) -> Pages {
  Pages {
    slots: List.filled(pages, Slot {}),
    vacant_slots: Stack.full(pages),
    by_process: Chains.new(pages, processes),
  }
}

// Adds a page that has been charged to the group, and that the process holds.
pub inline fn Pages.add(edit self, process: u32, group: u32, kind: Kind) -> Page {
  page = @vacant_slots.pop() else panic("the root's limit leaves a slot for every charge")
  @last_serial += 1
  @slots[page] = Slot { serial: @last_serial, group, kind, taker: process }
  @by_process.push(process, page)
  Page { index: page, serial: @last_serial }
}

pub fn Pages.remove(edit self, page: u32) {
  @by_process.remove(page)
  @slots[page].serial = vacant
  @vacant_slots.push(page)
}

// Returns the page's slot, or none if it has been freed.
pub fn Pages.find(self, page: Page) -> u32? {
  if @slots.get(page.index)?.serial == page.serial { page.index } else { none }
}

pub fn Pages.group(self, page: u32) -> u32 { @slots[page].group }

pub fn Pages.taker(self, page: u32) -> u32 { @slots[page].taker }

pub fn Pages.first_of(self, process: u32) -> u32? { @by_process.first(process) }
