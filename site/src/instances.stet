// How a shader reads the item that it's drawing. No proof can follow an index through the GPU, so
// this one is checked as the shader runs.

pub inline fn item_at<T: Plain>(items: [T], number: Int) -> T {
  items.get(number) else panic("a shader only asks for the items that it was given")
}
