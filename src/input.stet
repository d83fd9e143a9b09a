// Reads the campaign and its list from their files, and says where any mistake is.
import cli
import io
import scan { ParseError }
import ./campaign { Campaign }
import ./donor_list { ListError }
import ./failure { Failure }
import ./options { Options }
import ./parse

pub fn load_campaign(options: Options) -> Campaign {
  input = io.reader_or_stdin(options.file?.path()).read_all() catch e {
    fail Failure(:unreadable_input, "{e}")
  }

  list = read_list(options.gifts) catch e { fail Failure(:unreadable_input, "{e}") }

  text = input.utf8() else fail Failure(:invalid_campaign, "the campaign isn't UTF-8 text")
  parse.read_campaign(text, list) catch e {
    fail match e {
      ParseError(mistake) => campaign_failure(mistake)
      ListError(mistake) => list_failure(mistake, options.gifts else panic("a list was read"))
    }
  }
}

fn read_list(file: cli.File?) -> List<u8>? { io.read((try file).path()) }

fn campaign_failure(mistake: ParseError) -> Failure {
  Failure(:invalid_campaign, "line {mistake.line}, column {mistake.column}: {mistake.message}")
}

fn list_failure(mistake: ListError, file: cli.File) -> Failure {
  Failure(:invalid_list, "{file.text()}, line {mistake.line}: {mistake.message}")
}
