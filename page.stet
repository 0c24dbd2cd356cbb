// One page of a guest's memory.

pub const size = 4096

pub type PageBytes = Box<[u8; size]>

pub type Page { own: PageBytes }

pub fn Page.zeros() -> Page { Page { own: Box.of([u8(0); size]) } }

pub fn Page.bytes(self) -> [u8] { @own.value }

pub fn Page.write(edit self, offset: Size, bytes: [u8]) {
  require offset + bytes.size <= size

  @own.value[offset..offset + bytes.size].copy_from(bytes)
}
