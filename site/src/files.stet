// Brings a photo onto the sheet, and takes the picture away as a PNG.
import browser
import widgets/toasts
import ./art/canvas
import ./rules/photo { Photo }
import ./rules/picture { Picture }
import ./rules/sheet

pub fn read_photo(file: File) -> Photo? {
  image = await window.create_image_bitmap(file) catch _ {
    toasts.show("The goat can't make out that file. Try a PNG or a JPEG.", kind: :error)
    return none
  }

  (columns, rows) = photo.fitted(image.width, image.height)
  pen = canvas.scratch()
  pen.image_smoothing_quality = :high
  pen.draw_image(image, 0, 0, columns, rows)
  image.close()
  bytes = pen.get_image_data(0, 0, columns, rows).data.list()
  Photo { columns, rows, bytes }
}

pub action download(picture: Picture) {
  queue if running

  pen = canvas.scratch()
  canvas.show(pen, picture, sheet.whole)
  if await pen.canvas.blob("image/png") is some(png) {
    Files.download(File([png], "goat-painting.png", type: "image/png"))
  } else {
    toasts.show("This browser wouldn't make a PNG.", kind: :error)
  }
}
