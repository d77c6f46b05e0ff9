// Checks the store itself: every manifest's seal, and every byte that a backup needs.
import ./contents { Digest }
import ./manifest { Manifest }
import ./store { DamagedManifest, Store }

// `lost_versions` has each file's path, and the backup that its version came from.
pub data Findings {
  backups: Size = 0,
  is_intact: Map<Digest, Bool> = Map(),
  damaged_manifests: List<DamagedManifest> = [],
  lost_versions: Set<(Text, Int)> = Set(),
}

pub fn Findings.has_damage(self) -> Bool {
  not @damaged_manifests.is_empty() or not @lost_versions.is_empty()
}

pub fn examine(store: Store) -> Findings {
  store.check_for_lost_manifests()
  var findings = Findings {}
  for number in store.numbers() {
    findings.backups += 1
    backup = store.load(number) catch DamagedManifest(damage) {
      findings.damaged_manifests.push(damage)
      continue
    }

    findings.check_contents(store, backup)
  }

  findings
}

fn Findings.check_contents(edit self, store: Store, backup: Manifest) {
  for path, entry in backup.files {
    for version in entry.history.held() {
      digest = version.digest() else continue
      if not @is_intact.has(digest) { @is_intact[digest] = store.is_intact(digest) }
      if not @is_intact[digest] { _ = @lost_versions.add((copy path, version.backup)) }
    }
  }
}
