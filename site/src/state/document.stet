// The yard that's open, which is saved in the browser.
import storage
import /site/src/drawing/layout { Layout }
import /site/src/model/examples { Example }

live saved = storage.slot("yard", Example.harbor.yard())

pub live yard = @saved.value
pub live drawn = Layout(@yard)
