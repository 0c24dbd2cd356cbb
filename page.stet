// One page of a guest's memory.

import ./copies { PageBytes, page_size }

pub type Page { own: PageBytes }

pub fn Page.zeros() -> Page { Page { own: Box.of([u8(0); page_size]) } }

pub fn Page.bytes(self) -> [u8] { @own.value }

pub fn Page.write(edit self, offset: Size, bytes: [u8]) {
  require offset + bytes.size <= page_size

  @own.value[offset..offset + bytes.size].copy_from(bytes)
}
