// A place to drop or choose one CSV file.
import browser
import icons { Icon }
import uploads
import ../files/decoding
import ../files/sheet { Unreadable }

pub type Reading<T> = nothing | read(T) | refused(List<Text>)

pub fn Reading.value<T: Copy>(self) -> T? {
  if self is :read(value) { value } else { none }
}

pub fn Reading.problems<T>(self) -> List<Text> {
  if self is :refused(problems) { problems } else { [] }
}

const problems_shown = 4

// `summary` describes what's been read, and the children say what's wanted.
pub view FileSlot(title: Str, summary: Text?, problems: [Text], on.text: Text, children: view()) {
  var name = ""
  var undecodable = List<Text>()
  live all_problems = if @undecodable.is_empty() { problems } else { @undecodable[..] }

  action take_file(file: File) {
    restart if running

    @name = Files.name(file)
    @undecodable = []
    text = await read_text(file) catch e {
      @undecodable = e.problems
      ""
    }

    await on.text(text)
  }

  <uploads.DropZone
    class="slot"
    role="group"
    aria-label={title}
    class.filled={summary is not none}
    on.files={if value.first() is some(file) { take_file(file) }}
  >
    <h3>
      <Icon name={if summary is none { icons.file_spreadsheet } else { icons.circle_check }}/>
      {title}
    </h3>
    if not @all_problems.is_empty() {
      <div class="danger problems" role="alert">
        <b>"{@name} wasn't loaded."</b>
        for i, problem in @all_problems[..min(@all_problems.size, problems_shown)] key i {
          <p>{problem}</p>
        }
        if @all_problems.size > problems_shown {
          <p>"And {@all_problems.size - problems_shown} more."</p>
        }
      </div>
    } else if summary is some(sentence) {
      <p class="found">{sentence}</p>
    } else {
      <p class="muted">children()</p>
    }
    <uploads.FileButton
      aria-label="Choose a file for {title.lower_ascii()}"
      accept=".csv,.tsv,.txt,text/csv"
      multiple={false}
      on.files={if value.first() is some(file) { take_file(file) }}
    >
      "Choose a file"
    </uploads.FileButton>
  </uploads.DropZone>
}

pub view Example(name: Str, text: Str) {
  <button
    type="button"
    class="link"
    aria-label="Download an example, {name}"
    on.click={Files.download(File([text], name))}
  >
    "Download an example"
  </button>
}

fn read_text(file: File) -> Text {
  bytes = await Files.read_bytes(file)
  decoding.decode(bytes else fail Unreadable { problems: ["The browser couldn't open it."] })
}
